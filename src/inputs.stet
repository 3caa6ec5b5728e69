// What's being sorted, however it was given.
import io
import system
import ./versions { Version }

// Standard input is `opened` only if it's a file that's unread and open just for reading. Otherwise
// it has to be read in order, from where it stands, though it may still be a file.
pub type Input = opened(io.File) | standard

// With no path, it's standard input.
pub fn Input.open(path: Path?) -> Input {
  if path is some(named) { return :opened(io.open(named)) }
  :opened(io.open_stdin() else return :standard)
}

pub fn Input.reader(self) -> io.Reader {
  match self {
    :opened(file) => file.reader()
    :standard => io.stdin()
  }
}

// Returns none for a pipe or a device. /dev/stdin leads to the file even once it has no other name.
pub fn Input.version(self) -> Version? {
  match self {
    :opened(file) => Version.of(file)
    :standard => Version.at("/dev/stdin")
  }
}

pub fn Input.check_unchanged(self, opened: Version) {
  if @version() is not some(now) or not opened.is_same_as(now) { fail @error(:changed) }
}

fn Input.error(self, reason: system.FsError) -> io.Error {
  match self {
    :opened(file) => file.error(reason)
    :standard => io.Error { path: "standard input", reason }
  }
}
