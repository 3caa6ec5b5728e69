// Says what one line of a translation file is. README.md describes the format.
must not panic

import bytes { Bytes }
import masks

pub const byte_order_mark: [u8] = [0xef, 0xbb, 0xbf]

const blanks = ascii_set(" \t\r")
const key_enders = ascii_set("=\{}[]\n")

// What happens to a section's children.
pub type Order = sorted | ordered

pub Order is Bytes

// Where a key is in its line.
pub data Key { start: Size, end: Size }

pub type Line =
  | blank
  | comment
  | header
  | continuation
  | entry(Key)
  | opener(Key, Order)
  | closer(Order)

pub table Mistake    | message: Str {
  unknown_line       | "expected `key = text`, a section's bracket or a comment"
  missing_key        | "the key is missing"
  text_by_bracket    | "a key can't contain a bracket, and nothing may follow a section's bracket"
  stray_mark         | "a byte-order mark may only start the file"
  long_key           | "the key or its indentation is too long for this --memory"
  stray_header       | "a `!` line may only be at the top of the file"
  stray_continuation | "a `|` line has to come right after an entry"
  stray_closer       | "there's no open section to close"
  wrong_closer       | "this bracket doesn't match the one that opened the section"
  never_closed       | "this section is never closed"
  zero_byte          | "a zero byte can't be in a line. If this is UTF-16, convert it to UTF-8"
  cr_endings         | "lines have to end in LF or CR LF, not in CR alone"
}

pub data BadLine { line: Int, mistake: Mistake }

// The whole file is treated as one sorted section, which is opened on this line.
pub const file_line = 0

// Checks a closing bracket against the innermost open section.
pub fn check_closer(opening_line: Int, opened_as: Order, line: Int, order: Order) fails BadLine {
  if opening_line == file_line { fail BadLine { line, mistake: :stray_closer } }
  if order != opened_as { fail BadLine { line, mistake: :wrong_closer } }
}

// `line` ends with its line feed. If it doesn't, it's just the start of a long line, which is
// enough for the kinds of line that end in free text.
pub fn classify(line: [u8]) -> Line fails Mistake {
  claim if succeeds and result is :entry(key) { is_key_of(line, key) }
  claim if succeeds and result is :opener(key, _) { is_key_of(line, key) }

  // A key is all that comes before the line's first `=` or bracket, less the blanks around it.
  claim if succeeds and result is :entry(key) | :opener(key, _) {
    is_key_before(line, key, line.find_in_or_end(key_enders))
  }

  start = line.skip(0, blanks)
  first = line.get(start) else fail :long_key
  match first {
    '\n' => return :blank
    '#' => return :comment
    '!' => return :header
    '|' => return :continuation
    else => {}
  }

  stop = start + line[start..].find_in_or_end(key_enders)
  sign = line.get(stop) else fail :long_key
  if sign == '\n' { fail :unknown_line }
  if sign == '=' { return :entry(key_between(line, start, stop)) }

  after = line.get(line.skip(stop + 1, blanks)) else fail :long_key
  if after != '\n' { fail :text_by_bracket }
  order: Order = if sign is '{' | '}' { :sorted } else { :ordered }
  if sign is '{' | '[' { return :opener(key_between(line, start, stop), order) }
  if stop > start { fail :text_by_bracket }
  :closer(order)
}

// The lines that nearly all of a file is made of.
pub type CommonLine = entry(Key) | comment | continuation | other

// How much of a line `classify_common` looks at.
pub const head_size = 64

// A quick `classify`, for the first `size` bytes of `head`. The bytes after those make no
// difference. It answers :other whenever it can't tell at a glance.
pub inline fn classify_common(head: [u8], size: Size) -> CommonLine {
  require head.size == head_size, size <= head_size

  // Whenever it answers, `classify` says the same of any line that starts with those bytes.
  claim every line: List<u8> {
    if starts_line(head[..size], line) {
      match result {
        :entry(key) => classify(line) returns :entry(plain) and plain == key
        :comment => classify(line) returns :comment
        :continuation => classify(line) returns :continuation
        :other => true
      }
    }
  }

  claim if result is :entry(key) { is_key_of(head[..size], key) }

  filled = ~masks.bitmask_x64(k => (head[k] == ' ') | (head[k] == '\t') | (head[k] == '\r'))
  start = masks.first_set_bit(filled)
  if start >= size { return :other }
  first = head[start]
  if first == '#' { return :comment }
  if first == '|' { return :continuation }

  // A square bracket differs from a curly one by just this bit.
  stop = masks.first_set_bit(masks.bitmask_x64(k => {
    (head[k] == '=') | ((head[k] | 0x20) == '{') | ((head[k] | 0x20) == '}')
  }))

  if stop >= size or stop == start or head[stop] != '=' { return :other }
  if first == '!' or first == byte_order_mark[0] { return :other }
  end = bit_width_below(filled, stop)
  prove every line: List<u8> {
    if starts_line(head[..size], line) {
      classify(line) returns :entry(plain) and plain == Key { start, end }
    }
  } by {
    entry_is_found(line, Key { start, end }, stop)
  }

  :entry(Key { start, end })
}

// Returns the position after the highest bit that's set below `stop`.
inline fn bit_width_below(mask: u64, stop: Size) -> Size {
  require stop < 64
  claim result <= stop and (result == 0 or has_bit(mask, result - 1))
  claim every at in 0..64 {
    if result <= at < stop { not has_bit(mask, at) }
  }

  (mask & ((u64(1) << stop) - 1)).bit_width()
}

// The plain way accepts an entry that has a key, and finds that key.
proof fn entry_is_found(line: [u8], key: Key, sign: Int) {
  require is_key_before(line, key, sign), line[sign] == '=', line.size <= 1 << 48
  require every at in 0..sign { line[at] != '\n' }
  require line[key.start] is not '#' | '!' | '|' | 0xef
  claim classify(line) returns :entry(found) and found == key

  prove line.skip(0, blanks) == key.start
  prove line[key.start..].find_in_or_end(key_enders) == sign - key.start
}

spec fn starts_line(start: [u8], line: [u8]) -> Bool {
  start.is_prefix_of(line) and every at in 0..start.size - 1 { start[at] != '\n' }
}

spec fn is_blank(byte: u8) -> Bool { byte is ' ' | '\t' | '\r' }

// `sign` is where the line's first `=` or bracket is.
spec fn is_key_before(line: [u8], key: Key, sign: Int) -> Bool {
  key.start < key.end <= sign < line.size
    and (every at in 0..key.start { is_blank(line[at]) })
    and not is_blank(line[key.start])
    and not is_blank(line[key.end - 1])
    and (every at in key.end..sign { is_blank(line[at]) })
    and (every at in 0..sign { line[at] is not '=' | '{' | '}' | '[' | ']' })
}

spec fn is_key_of(line: [u8], key: Key) -> Bool { key.start < key.end < line.size }

inline fn key_between(line: [u8], start: Size, stop: Size) -> Key fails Mistake {
  require start <= stop < line.size

  var end = stop
  while end > start and blanks.has(line[end - 1]) { end -= 1 }
  if end == start { fail :missing_key }

  // If such a key were sorted to the top, the next run would take the mark for the file's own.
  if line[start] == byte_order_mark[0] and line[start..].starts_with(byte_order_mark) {
    fail :stray_mark
  }

  Key { start, end }
}
