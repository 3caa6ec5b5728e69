// Holds input where it was read, and cuts it into lines without needing the whole of a long one.
import masks
import ./syntax { Mistake, byte_order_mark }

// Vector code may load this many bytes from anywhere in the input, so the text ends with spare
// ones.
pub const text_padding = 192

// Input is read and then searched in amounts that are still in the cache when they're used.
const read_size = 128 * 1024
const scan_size = 4096

type Position = file_start | line_start | long_line

// How the file's lines end, going by what has been read. One LF anywhere settles it.
type Endings = unknown | cr_alone | line_feeds

// A sign that the input isn't lines of text. The line that has the byte `at` is refused for it.
data Flaw { at: Size, mistake: Mistake }

pub type Lines {
  capacity: Size,
  pub readonly max_part: Size,  // the most of one line that has to be held at once
  pub readonly text: List<u8>,
  filled: Size = 0,           // how much of the text is input
  pub readonly at: Size = 0,  // how much of that has been passed on
  scanned: Size = 0,          // and how much has been searched for line feeds
  ends: List<u32>,            // where the lines that the latest search found end
  next_end: Size = 0,
  end_count: Size = 0,
  position: Position = :file_start,
  last_byte: u8 = '\n',
  last_ending_was_crlf: Bool = false,
  endings: Endings = :unknown,
  flaw: Flaw? = none,  // the first that has been read
}
  // A whole byte-order mark can be seen at once, and the longest part of a line can be held.
  claim byte_order_mark.size < @max_part <= @capacity

// The text never moves to a larger list, since that would hold an old and a new copy at once.
// Memory that's reserved costs nothing until it's used.
pub fn Lines.new(capacity: Size, max_part: Size) -> Lines {
  require byte_order_mark.size < max_part <= capacity

  var text = List<u8>()
  text.reserve_exact(capacity + "\r\n".size + text_padding)
  Lines { capacity, max_part, text, ends: List.filled(min(capacity, scan_size) + 64, u32(0)) }
}

// Starts on other input. If that's from the middle of a file, it can't have a byte-order mark,
// and there was a line feed before it.
pub fn Lines.restart(edit self, is_file_start: Bool) {
  (@filled, @at, @scanned, @next_end, @end_count) = (0, 0, 0, 0, 0)
  @position = if is_file_start { :file_start } else { :line_start }
  (@last_byte, @last_ending_was_crlf) = ('\n', false)
  @endings = if is_file_start { :unknown } else { :line_feeds }
  @flaw = none
}

pub fn Lines.is_full(self) -> Bool { @filled >= @capacity }

// Reads some more, and returns false if the input has ended. `source` fills the start of a buffer
// and says how much, which is 0 only at the end. Call this when `next` has no more lines.
pub fn Lines.read<E>(edit self, source: fn(edit [u8]) -> Size fails E) -> Bool {
  require not @is_full()

  // A small input touches little memory.
  room = min(min(@capacity - @filled, read_size), @text.size + scan_size)
  @text.grow_to(@filled + room + text_padding, 0)
  size = source(edit @text[@filled..@filled + room])
  if size == 0 { @end_last_line() } else { @note_input(size) }
  size > 0
}

// An unfinished last line may be sorted above others, so it's ended as the line before it was.
fn Lines.end_last_line(edit self) {
  if @at == @filled and @position is not :long_line { return }
  if @flaw is none and @endings is :cr_alone { @flaw = Flaw { at: @filled, mistake: :cr_endings } }
  ending: [u8] = if @last_ending_was_crlf and @last_byte != '\r' { "\r\n" } else { "\n" }
  @text.grow_to(@filled + ending.size + text_padding, 0)
  @text[@filled..@filled + ending.size].copy_from(ending)
  @note_input(ending.size)
}

fn Lines.note_input(edit self, size: Size) {
  input = @text[@filled..@filled + size]
  if input.find_last('\n') is some(at) {
    @last_ending_was_crlf = (input[..at].last() else @last_byte) == '\r'
    @endings = :line_feeds
  } else if @endings is :unknown and (@last_byte == '\r' or input[..size - 1].contains("\r")) {
    @endings = :cr_alone
  }

  if @flaw is none and input.find(0) is some(at) {
    @flaw = Flaw { at: @filled + at, mistake: :zero_byte }
  }

  @last_byte = input[size - 1]
  @filled += size
}

// Moves past the next line, or as much of a long one as there is, and returns where it starts.
// It also moves past the file's byte-order mark and the rest of a long line, which aren't returned.
// It fails if the line that it found last time has a flaw.
pub fn Lines.next(edit self) -> Size? fails Mistake {
  if @position is :file_start and not @skip_mark() { return none }
  if not @finish_line() { return none }
  start = @at
  if @move_to_line_end() { return start }
  if @filled - start < @max_part { return none }
  (@at, @position) = (@filled, :long_line)
  start
}

// Moves past the rest of the line that `next` found, and fails if it has a flaw. Returns false if
// the line goes on after what has been read.
fn Lines.finish_line(edit self) -> Bool fails Mistake {
  if @position is :long_line and not @move_to_line_end() { @at = @filled }
  if @flaw is some(flaw) and flaw.at < @at { fail flaw.mistake }
  @position is not :long_line
}

// Returns false, and doesn't move, if no further line feed has been read.
inline fn Lines.move_to_line_end(edit self) -> Bool {
  while @next_end == @end_count and @scanned < @filled { @scan() }
  if @next_end == @end_count { return false }
  (@at, @position) = (@ends[@next_end], :line_start)
  @next_end += 1
  true
}

// Returns the flaw in the line that `next` found, if it has one. The rest of a long line is read
// over the text, so this is for a caller that has given up on the input.
pub fn Lines.find_flaw<E>(edit self, source: fn(edit [u8]) -> Size fails E) -> Mistake? {
  loop {
    has_ended = @finish_line() catch mistake { return mistake }
    if has_ended { return none }
    @drop_first(@at)
    _ = @read(source)
  }
}

// Returns the ends of some whole lines that come next, for a caller that takes many at once. Once a
// flaw has been read, the lines up to it are left to `next`.
pub fn Lines.coming_ends(self) -> [u32] {
  if @position is :line_start and @flaw is none { @ends[@next_end..@end_count] } else { @ends[..0] }
}

// Moves past that many of those lines.
pub fn Lines.skip(edit self, count: Size) {
  require count <= @coming_ends().size

  @next_end += count
  if count > 0 { @at = @ends[@next_end - 1] }
}

// Returns the line that `next` just found, with its line feed, or else its first `max_part` bytes.
pub fn Lines.line(self, start: Size) -> [u8] { @text[start..@at].first_items(@max_part) }

// Returns false if there's too little input yet to tell whether it has a mark.
fn Lines.skip_mark(edit self) -> Bool {
  input = @text[..@filled]
  if input.starts_with(byte_order_mark) {
    @at = byte_order_mark.size
  } else if byte_order_mark.starts_with(input) {
    return false
  }

  @position = :line_start
  true
}

fn Lines.scan(edit self) {
  end = min(@filled, @scanned + scan_size)
  @end_count = find_line_ends(@text, @scanned, end, edit @ends)
  (@next_end, @scanned) = (0, end)
}

// Lists the offset after each line feed from `start` to `end`, and returns how many there are.
simd fn find_line_ends(text: [u8], start: Size, end: Size, edit ends: [u32]) -> Size {
  require end + 64 <= text.size < 1 << 32

  var count = 0
  for at in start..end by 64 {
    block = text[at..at + 64]
    var feeds = masks.bitmask_x64(k => block[k] == '\n')
    edit found = ends[count..count + 64]
    size = feeds.count_ones()

    // Few blocks have more than two, so writing two regardless saves an unpredictable branch.
    for k in 0..2 {
      found[k] = u32(at + masks.first_set_bit(feeds) + 1)
      feeds = masks.clear_first_set_bit(feeds)
    }

    for k in 2..size {
      found[k] = u32(at + masks.first_set_bit(feeds) + 1)
      feeds = masks.clear_first_set_bit(feeds)
    }

    count += size
  }

  // The last block may have run on into bytes that aren't input.
  while count > 0 and ends[count - 1] > end { count -= 1 }
  count
}

// Drops the first `size` bytes, and moves the rest down.
pub fn Lines.drop_first(edit self, size: Size) {
  require size <= @at

  @text.copy_items(size, 0, @filled - size)
  for edit end in @ends[@next_end..@end_count] { end -= u32(size) }
  if edit @flaw is some(flaw) { flaw.at -= size }
  @filled -= size
  @at -= size
  @scanned -= size
}
