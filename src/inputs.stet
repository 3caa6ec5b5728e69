// What's being sorted, however it was given.
import io
import ./digests { Reading }
import ./versions { Version }

// Standard input has a `file` only if that's unread and open just for reading. Otherwise it has to
// be read in order, from where it stands, but it has a version all the same if it's a file.
pub type Input { pub readonly file: io.File?, pub readonly opened: Version?, reader: io.Reader }

// With no path, it's standard input.
pub fn Input.open(path: Path?) -> Input {
  file = if path is some(named) { io.open(named) } else { io.open_stdin() }

  // This comes first, since a reader stops at the size that the file had when it was made.
  opened = version_of(file)
  reader = if file is some(own) { own.reader() } else { io.stdin() }
  Input { file, opened, reader }
}

// /dev/stdin leads to the file even once it has no other name.
fn version_of(file: io.File?) -> Version? {
  if file is some(own) { Version.of(own) } else { Version.at("/dev/stdin") }
}

pub fn Input.is_file(self, other: Version?) -> Bool {
  @opened is some(own) and other is some(version) and own.is_of_same_file(version)
}

// Fills the start of a buffer and says how much, which is 0 only at the end.
pub fn Input.read(edit self, edit into: [u8]) -> Size {
  size = min(@reader.fill(1), into.size)
  into[..size].copy_from(@reader.buffered()[..size])
  @reader.skip(size)
  Reading.add(into[..size])
  size
}

// A file that was replaced is still what it was, but its times no longer show that.
pub fn Input.check_unchanged(edit self) {
  opened = @opened else return
  now = version_of(@file) else fail @changed()
  if opened.is_same_as(now) { return }
  if not opened.may_only_have_lost_names(now) or not @is_as_read(now.size()) { fail @changed() }
}

fn Input.is_as_read(edit self, size: Size) -> Bool {
  if @file is some(file) { return Reading.so_far().is_in(file, 0) }

  // Where the reading began can only be told from where it ends.
  while @reader.next() is some(rest) { Reading.add(rest) }
  digest = Reading.so_far()
  digest.is_in(io.open("/dev/stdin"), size - digest.size)
}

fn Input.changed(self) -> io.Error { io.Error { path: @reader.name, reason: :changed } }
