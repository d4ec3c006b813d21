import sim
import system { FakeDisk }
import tasks

fn disk_with_a_year() -> FakeDisk {
  var disk = FakeDisk.new()
  disk.files["year"] = copy "first".bytes
  disk
}

with Fs, Disk, FileInfo, FileControl = disk_with_a_year()

test "a save that fails halfway isn't taken for someone else's" {
  var file = YearFile.open("year").0
  simulate(() => {
    for version in ["second", "third"] {
      file.save("year", version) catch e {
        expect e is not ChangedElsewhere(_)
        continue
      }

      expect Fs.files["year"] == version
    }
  })

  expect ["first", "second", "third"].any(version => Fs.files["year"] == version)
}

test "of two windows that save at once, one wins and the other is told" {
  opened = YearFile.open("year").0
  versions = ["left", each("right", "left")]
  outcomes = simulate(only: [], () => tasks.map(versions, version => {
    var file = copy opened
    file.save("year", version) catch ChangedElsewhere(_) { return none }
    some(Text(version))
  }))

  winners = outcomes.filter_map(winner => winner)
  expect winners.size == 1 and Fs.files["year"] == winners[0]
}

test "a file that was deleted is made again" {
  var file = YearFile.open("year").0
  io.remove("year")
  file.save("year", "second")
  expect Fs.files["year"] == "second"
}

test "what was saved survives a power cut" {
  var file = YearFile.open("year").0
  file.save("year", "second")
  Disk.restart(each(0..9))
  expect Fs.files["year"] == "second"
}

test "a file that someone else has made meanwhile is left alone, however often a save is tried" {
  var file = YearFile.open("new").0
  io.save("new", "theirs")
  for version in ["first", "first", "second"] {
    expect file.save("new", version) fails ChangedElsewhere {}
  }

  expect Fs.files["new"] == "theirs"
}

test "a save that was refused gives no right to overwrite the same year from another window" {
  var mine = YearFile.open("year").0, theirs = YearFile.open("year").0
  theirs.save("year", "second")
  expect mine.save("year", "third") fails ChangedElsewhere {}
  theirs.save("year", "third")
  expect mine.save("year", "first") fails ChangedElsewhere {}
  expect Fs.files["year"] == "third"
}

// With so few versions, two windows often come to the same one.
type Version = first | second | third
type Save { is_left: Bool, version: Version }

test "a window replaces just what it last read or saved itself" (saves: List<Save>) {
  var windows = List.filled(2, YearFile.open("year").0), last_seen = List.filled(2, Version.first)
  var on_disk = Version.first
  for each in saves {
    w = if each.is_left { 0 } else { 1 }
    if on_disk == last_seen[w] {
      windows[w].save("year", each.version.name)
      (on_disk, last_seen[w]) = (each.version, each.version)
    } else {
      expect windows[w].save("year", each.version.name) fails ChangedElsewhere {}
    }

    expect Fs.files["year"] == on_disk.name
  }
}

test "a save that's known not to have gone through is no longer taken for this window's" {
  var file = YearFile.open("year").0
  Fs.free_bytes = 0
  for version in ["second", "third"] {
    expect file.save("year", version) fails io.Error { reason: :full, .. }
  }

  Fs.files["year"] = copy "second".bytes
  Fs.free_bytes = 1 << 20
  expect file.save("year", "third") fails ChangedElsewhere {}
}

// A window records the same payout as ever, or else just tries again. The disk may fail that many
// changes into its save, which can be before the file is replaced or after.
type Changes = Int where 0 <= it <= 9
type Turn { is_left: Bool, records: Bool, fails_after: Changes? }

test "a payout is its own in the file or its window is told, whichever saves fail" (
  turns: List<Turn>,
) {
  var windows = List.filled(2, YearFile.open("year").0), years = List.filled(2, Text("first"))
  var writer: Int? = none
  for turn in turns {
    w = if turn.is_left { 0 } else { 1 }
    if turn.records or years[w] == "first" { years[w].add(" payout") }
    before = copy Fs.files["year"]
    Fs.failing_changes = if turn.fails_after is some(count) { [count] } else { [] }
    var is_saved = true
    windows[w].save("year", years[w]) catch e {
      is_saved = false
      expect if e is ChangedElsewhere(_) { writer == 1 - w } else { turn.fails_after is not none }
    }

    // Once one window has written the file, the other can neither write it nor count it as saved.
    if is_saved or Fs.files["year"] != before {
      expect writer != 1 - w and Fs.files["year"] == years[w]
      writer = w
    }
  }
}

test "whatever stops a save, the same year from another window afterwards isn't taken for it" {
  var mine = YearFile.open("year").0, theirs = YearFile.open("year").0
  simulate(() => {
    mine.save("year", "second") catch _ {}
  })

  if Fs.files["year"] == "first" {
    theirs.save("year", "second")
    expect mine.save("year", "second") fails ChangedElsewhere {}
  }
}

test "another window's save isn't taken for one that failed when the file couldn't be looked at" {
  var mine = YearFile.open("year").0, theirs = YearFile.open("year").0
  FileInfo.stat.answer_next(FileInfo.stat(:path("year"), true))
  for _ in 0..most_looks { FileInfo.stat.answer_next(:failed(:other)) }
  Fs.free_bytes = 0
  expect mine.save("year", "second") fails io.Error { reason: :full, .. }

  Fs.free_bytes = 1 << 20
  theirs.save("year", "second")
  expect mine.save("year", "second") fails ChangedElsewhere {}
}
