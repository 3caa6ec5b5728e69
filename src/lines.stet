// Cuts input into lines as it arrives, without ever holding the whole of a long one.
import ./syntax { byte_order_mark }

pub type Part =
  | mark   // the byte-order mark that starts the file
  | start  // a whole line with its line feed, or else the first `max_part` bytes of a longer one
  | rest   // up to `max_part` more bytes of that line

type Place = file_start | line_start | long_line

pub type Cutter {
  max_part: Size,
  place: Place = :file_start,
  held: List<u8> = [],  // the start of a line that the last chunk didn't finish
  last_byte: u8 = '\n',
  last_ending_was_crlf: Bool = false,
} where max_part > byte_order_mark.size

pub fn Cutter.new(max_part: Size) -> Cutter {
  require max_part > byte_order_mark.size

  Cutter { max_part }
}

// The parts don't depend on where the chunks end, apart from how a line's rest is divided.
pub fn Cutter.feed<E>(edit self, chunk: [u8], handle: fn(Part, [u8]) fails E) {
  @note_endings(chunk)
  var at = if @place is :file_start { @read_mark(chunk, handle) } else { 0 }
  while at < chunk.size {
    ahead = chunk[at..].first_items(@max_part - @held.size)
    line_feed = ahead.find_or_end('\n')
    ends_line = line_feed < ahead.size
    part = if ends_line { ahead[..line_feed + 1] } else { ahead }
    at += part.size
    if @place is :long_line {
      handle(:rest, part)
    } else if ends_line and @held.is_empty() {
      handle(:start, part)
    } else {
      @held.extend(part)
      if not ends_line and @held.size < @max_part { break }
      handle(:start, @held)
      @held.clear()
    }

    @place = if ends_line { :line_start } else { :long_line }
  }
}

// An unfinished last line may be sorted above others, so it's ended as the line before it was.
pub fn Cutter.finish<E>(edit self, handle: fn(Part, [u8]) fails E) {
  if @held.is_empty() and @place is not :long_line { return }
  @feed(if @last_ending_was_crlf and @last_byte != '\r' { "\r\n" } else { "\n" }, handle)
}

fn Cutter.note_endings(edit self, chunk: [u8]) {
  if chunk.find_last('\n') is some(at) {
    @last_ending_was_crlf = (chunk[..at].last() else @last_byte) == '\r'
  }

  if chunk.last() is some(byte) { @last_byte = byte }
}

// Returns how many bytes it took. Those that only looked like a mark stay held, as a line's start.
fn Cutter.read_mark<E>(edit self, chunk: [u8], handle: fn(Part, [u8]) fails E) -> Size {
  for at, byte in chunk {
    if byte != byte_order_mark[@held.size] {
      @place = :line_start
      return at
    }

    @held.push(byte)
    if @held.size == byte_order_mark.size {
      @held.clear()
      @place = :line_start
      handle(:mark, byte_order_mark)
      return at + 1
    }
  }

  chunk.size
}
