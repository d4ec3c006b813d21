import sim
import system { FakeDisk }
import tasks

fn disk_with_a_year() -> FakeDisk {
  var disk = FakeDisk.new()
  disk.files["year"] = copy "first".bytes
  disk
}

with Fs, Disk, FileInfo, FileControl = disk_with_a_year()

test "a save that fails halfway isn't taken for someone else's" {
  var file = YearFile.open("year").0
  simulate(() => {
    for version in ["second", "third"] {
      file.save("year", version) catch io.Error(_) { continue }
      expect Fs.files["year"] == version
    }
  })

  expect ["first", "second", "third"].any(version => Fs.files["year"] == version)
}

test "of two windows that save at once, one wins and the other is told" {
  opened = YearFile.open("year").0
  outcomes = simulate(only: [], () => tasks.map(["left", "right"], version => {
    var file = copy opened
    file.save("year", version) catch ChangedElsewhere(_) { return none }
    some(Text(version))
  }))

  winners = outcomes.filter_map(winner => winner)
  expect winners.size == 1 and Fs.files["year"] == winners[0]
}

test "a file that was deleted is made again" {
  var file = YearFile.open("year").0
  io.remove("year")
  file.save("year", "second")
  expect Fs.files["year"] == "second"
}

test "what was saved survives a power cut" {
  var file = YearFile.open("year").0
  file.save("year", "second")
  Disk.restart(each(0..9))
  expect Fs.files["year"] == "second"
}

test "a file that someone else has made meanwhile is left alone, however often a save is tried" {
  var file = YearFile.open("new").0
  io.save("new", "theirs")
  for version in ["first", "first", "second"] {
    expect file.save("new", version) fails ChangedElsewhere {}
  }

  expect Fs.files["new"] == "theirs"
}

test "a save that was refused gives no right to overwrite the same year from another window" {
  var mine = YearFile.open("year").0, theirs = YearFile.open("year").0
  theirs.save("year", "second")
  expect mine.save("year", "third") fails ChangedElsewhere {}
  theirs.save("year", "third")
  expect mine.save("year", "first") fails ChangedElsewhere {}
  expect Fs.files["year"] == "third"
}
