// Opens the input, and notices if another program changes it during the run. The run then fails
// with `:changed`, which exits with 2, and nothing is printed or saved. The whole rule is here:
//
// 1. `Input.open` notes the file's version, which is its identity, size, times and links, and
//    whether the result is to be saved over that same file. A pipe or a device isn't watched.
// 2. What's read goes into a checksum, for the changes that a version can't show.
// 3. `Input.while_unchanged` looks at the version again once the reading has ended, since what was
//    read from a file that changed may be parts of two exports.
// 4. In a sort in place, `Watch.check_before_replacing` looks for the last time just before the
//    result takes the file's name, since any change up to then would be lost.
//
// README.md lists the changes that still can't be seen.
import file_changes { Writer }
import file_details
import io
import system { Stat }
import unix { Metadata }
import ./digests { Digest }

// What's being sorted, however it was given. Standard input has a `file` only if that's unread and
// open just for reading. Otherwise it has to be read in order, from where it stands, but it's
// watched all the same if it's a file.
pub type Input {
  pub readonly file: io.File?,
  reader: io.Reader,
  pub watch: Watch?,
  is_in_place: Bool,
}

// A file as it was opened, and what has been read of it from `start` on. Code that reads the file
// without `Input.read` has to add those bytes to the `digest` itself.
pub type Watch { opened: Version, pub digest: Digest = Digest {}, start: Int = 0 }

pub fn Watch.size(self) -> Size { @opened.size() }

// Step 1. With no path, it's standard input. `out` is where the result will be saved.
pub fn Input.open(path: Path?, out: Path? = none) -> Input {
  // `out` is looked at on both sides of the opening, or a file that's replaced just before or just
  // after that would seem to be another.
  earlier = Version.at(out)
  file = if path is some(named) { io.open(named) } else { io.open_stdin() }

  // This comes first, since a reader stops at the size that the file had when it was made.
  opened = Version.of_input(file)
  reader = if file is some(own) { own.reader() } else { io.stdin() }
  version = opened else return Input { file, reader, watch: none, is_in_place: false }
  is_in_place = version.is_of_same_file(earlier) or version.is_of_same_file(Version.at(out))
  Input { file, reader, watch: Watch { opened: version }, is_in_place }
}

// Step 2. Fills the start of a buffer and says how much, which is 0 only at the end.
pub fn Input.read(edit self, edit into: [u8]) -> Size {
  size = min(@reader.fill(1), into.size)
  into[..size].copy_from(@reader.buffered()[..size])
  @reader.skip(size)
  if edit @watch is some(watch) {
    if size > 0 { watch.digest.add(into[..size]) } else { watch.note_end() }
  }

  size
}

// Where the reading of standard input began can only be told from where it ends.
fn Watch.note_end(edit self) { @start = @size() - @digest.size }

// Step 3. Returns what `read` makes of the input, unless the file has changed. A change also wins
// over any failure of `read`, since it may have caused that, as by cutting a line in two.
pub fn Input.while_unchanged<T, E>(edit self, read: fn(edit Input) -> T fails E) -> T {
  made = read(edit self) catch e {
    @check_unchanged()
    fail e
  }

  @check_unchanged()
  made
}

fn Input.check_unchanged(edit self) {
  edit watch = @watch else return
  changed = io.Error { path: @reader.name, reason: :changed }
  now = Version.of_input(@file) else fail changed
  if watch.opened.is_same_as(now) { return }

  // An open file that's replaced or removed still has its bytes, so its answer stands. But losing a
  // name moves the time `changed`, which could hide a rewrite.
  if not watch.opened.may_only_have_lost_names(now) { fail changed }
  if @file is some(file) {
    if not watch.is_as_read(file) { fail changed }
    return
  }

  // A sort that stopped at a mistake hasn't found out where it began.
  while @reader.next() is some(rest) { watch.digest.add(rest) }
  watch.note_end()
  if not watch.is_as_read(io.open(stdin_path)) { fail changed }
}

// Closes an input that has been read to its end. Only a sort in place has to go on watching.
pub fn Input.close(take self) -> Watch? {
  if @is_in_place { @watch } else { none }
}

// Step 4. `writer` has all of the result, and is about to be renamed to `path`.
//
// A write through a memory map only moves the file's times if its page has no unsaved writes yet.
// Reading the file again finds the earlier ones, and syncing it first makes the later ones show.
pub fn Watch.check_before_replacing(self, edit writer: Writer, path: Path) {
  // Waiting for the disk can take seconds, so the file is looked at only after that.
  claim before Version.at(_) { Writer.sync returned _ }

  // It only passes if the file's bytes matched once it was synced, and after that so did its times.
  claim before Watch.is_as_read(_, _) { io.sync(path) returned _ }
  claim if succeeds { Watch.is_as_read returned true }
  claim if succeeds {
    after Watch.is_as_read(_, _) returned _ { Watch.check_version(_, path) returned _ }
  }

  writer.sync()

  // Whatever has taken the file's place isn't opened, since it could be a pipe.
  @check_version(path)
  io.sync(path)
  if not @is_as_read(io.open(path)) { fail io.error(path, :changed) }
  @check_version(path)
}

fn Watch.check_version(self, path: Path) {
  if Version.at(path) is not some(now) or not @opened.is_same_as(now) {
    fail io.error(path, :changed)
  }
}

// The second reading, for steps 3 and 4. Returns whether the file still has the bytes that were
// read.
fn Watch.is_as_read(self, file: io.File) -> Bool {
  if @start < 0 { return false }
  var found = Digest {}
  file.read_with(at: @start, max_bytes: @digest.size, bytes => found.add(bytes)) catch e {
    // That's how a read says that the file has become shorter.
    if e.reason is not :busy { fail e }
  }

  found == @digest
}

// What was seen of a file at one moment. A pipe or a device has no version.
type Version { seen: Metadata }

fn Version.of(seen: Metadata) -> Version? {
  if seen.kind is :file { Version { seen } } else { none }
}

// Also returns none if there's no such file, or no path.
fn Version.at(path: Path?) -> Version? {
  Version.of(try file_details.metadata(try path, follow: true))
}

fn Version.size(self) -> Size { @seen.size }

fn Version.is_of_same_file(self, other: Version?) -> Bool {
  other is some(version) and @seen.is_same_file(version.seen)
}

// A writer can put the time `modified` back, but not the time `changed`.
fn Version.is_same_as(self, later: Version) -> Bool {
  @looks_like(later) and @seen.changed == later.seen.changed and @seen.links == later.seen.links
}

fn Version.may_only_have_lost_names(self, later: Version) -> Bool {
  @looks_like(later) and later.seen.links < @seen.links
}

fn Version.looks_like(self, later: Version) -> Bool {
  @is_of_same_file(later) and @size() == later.size() and @seen.modified == later.seen.modified
}

// Which file is on standard input. The system hands it over only if it's unread and open just for
// reading. Otherwise this name leads to it, even once it has no other, but not every system has the
// name. So both of the functions below ask the system first.
const stdin_path: Path = "/dev/stdin"

fn Version.of_input(file: io.File?) -> Version? {
  if file is some(own) { Version.of(file_details.metadata_of(own)) } else { Version.at(stdin_path) }
}

// Says which file or pipe `Input.open` would open, if there is one. Opening standard input uses it
// up, and until then the system gives only a `Stat`, which has too little for a version.
pub fn stat_unopened(path: Path?) -> Stat? {
  if path is none and Stdin.stat_file() is :ok(redirected) { return redirected }
  io.stat(path else stdin_path)
}
