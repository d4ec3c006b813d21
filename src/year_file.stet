// Keeps the year in a file, without overwriting what anyone else has put there.
import io
import tasks

// The file was changed by another program, or by this one in another window.
pub data ChangedElsewhere {}

// `known` is what was last read or saved. `in_doubt` is a later write that failed, though the file
// changed during it, so that it may have gone through. The next save settles that.
pub type YearFile { known: Frozen<List<u8>>? = none, in_doubt: Frozen<List<u8>>? = none }

const time_to_wait = 2s

// After a failed save, how often the disk is asked whether the file changed during it.
const most_looks = 3
const time_between_looks = 100ms

// Also returns the file's contents, or none if it doesn't exist yet.
pub fn YearFile.open(path: Path) -> (YearFile, List<u8>?) {
  contents = read_if_there(path) else return (YearFile {}, none)
  (YearFile { known: Frozen.of(contents) }, contents)
}

fn read_if_there(path: Path) -> List<u8>? {
  io.read(path) catch io.Error { reason: :missing, .. } { return none }
}

// A file that already has these contents may have them from another window, whose payout would be
// another cheque. So what counts is who wrote the file, and not whether it matches.
pub fn YearFile.save(edit self, path: Path, contents: Str) {
  claim if succeeds { io.update returned _ }
  claim never uses files except [io.read, io.stat, io.update]

  @settle_doubt(path)
  (known, bytes, before) = (@known, Frozen.of(copy contents.bytes), io.stat(path))

  // If a panic got out of here, the interface would go back to a state that knows of no write.
  tasks.isolated(() => io.update(path, wait: time_to_wait, found => {
    // Nothing is lost if the file has been deleted.
    if found is some(there) and not (known is some(ours) and ours.value == there) {
      fail ChangedElsewhere {}
    }

    copy contents.bytes
  })) catch e {
    if e is not ChangedElsewhere(_) and is_seen_to_differ(path, before) { @in_doubt = bytes }
    fail e
  }

  @known = bytes
}

// If the disk still can't say at the last look, this is false. A needless warning is better than
// taking another window's save for this one's.
fn is_seen_to_differ(path: Path, before: io.Stat?) -> Bool {
  for _ in 0..most_looks {
    now = io.stat(path) catch _ {
      _ = tasks.sleep(time_between_looks)
      continue
    }

    return now != before
  }

  false
}

// The write in doubt went through if the file has just what it wrote.
fn YearFile.settle_doubt(edit self, path: Path) {
  written = @in_doubt else return
  if read_if_there(path) is some(found) and found == written.value { @known = written }
  @in_doubt = none
}
