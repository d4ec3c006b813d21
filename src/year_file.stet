// Keeps the year in a file, without overwriting what anyone else has put there.
import io

// The file was changed by another program, or by this one in another window.
pub data ChangedElsewhere {}

// `ours` has what the file may hold if nobody else has touched it. That's what was last read or
// saved, and also any later save that failed, since it may have gone through.
pub type YearFile { ours: List<Frozen<List<u8>>> }

const time_to_wait = 2s

// Also returns the file's contents, or none if it doesn't exist yet.
pub fn YearFile.open(path: Path) -> (YearFile, List<u8>?) {
  contents = io.read(path) catch io.Error { reason: :missing, .. } {
    return (YearFile { ours: [] }, none)
  }

  (YearFile { ours: [Frozen.of(contents)] }, contents)
}

pub fn YearFile.save(edit self, path: Path, contents: Str) {
  claim if succeeds { io.update returned _ }
  claim never uses files except [io.update]

  bytes = Frozen.of(copy contents.bytes)
  @ours.push_unique(bytes)
  io.update(path, wait: time_to_wait, found => {
    // A file that has been deleted has nothing to lose.
    if found is some(there) and not @ours.any(each => each.value == there) {
      fail ChangedElsewhere {}
    }

    copy contents.bytes
  })

  @ours = [bytes]
}
