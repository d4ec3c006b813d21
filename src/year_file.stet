// Keeps the year in a file, without overwriting what anyone else has put there.
import io

// The file was changed by another program, or by this one in another window.
pub data ChangedElsewhere {}

// `known` is what was last read or saved. `in_doubt` is a later write that failed, and may have
// gone through all the same. The next look at the file settles that.
pub type YearFile { known: Frozen<List<u8>>? = none, in_doubt: Frozen<List<u8>>? = none }

const time_to_wait = 2s

// Also returns the file's contents, or none if it doesn't exist yet.
pub fn YearFile.open(path: Path) -> (YearFile, List<u8>?) {
  contents = io.read(path) catch io.Error { reason: :missing, .. } { return (YearFile {}, none) }

  (YearFile { known: Frozen.of(contents) }, contents)
}

pub fn YearFile.save(edit self, path: Path, contents: Str) {
  claim if succeeds { io.update returned _ }
  claim never uses files except [io.update]

  bytes = Frozen.of(copy contents.bytes)
  io.update(path, wait: time_to_wait, found => {
    tried = @in_doubt.take()

    // Nothing is lost if the file has been deleted, or already has these contents.
    if found is some(there) and there != contents.bytes {
      if tried is some(written) and written.value == there { @known = written }
      if not (@known is some(ours) and ours.value == there) { fail ChangedElsewhere {} }
    }

    @in_doubt = bytes
    copy contents.bytes
  })

  (@known, @in_doubt) = (bytes, none)
}
