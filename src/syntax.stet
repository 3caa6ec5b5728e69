// Says what one line of a translation file is. README.md describes the format.
must not panic

import bytes { Bytes }
import masks

pub const byte_order_mark: [u8] = [0xef, 0xbb, 0xbf]

const blanks = ascii_set(" \t\r")
const key_enders = ascii_set("=\{}[]\n")

// What happens to a section's children.
pub type Order = sorted | kept

pub Order is Bytes

// Where a key is in its line.
pub data Key { start: Size, end: Size }

pub type Line =
  | blank
  | comment
  | header
  | continuation
  | entry(Key)
  | opener(Key, Order)
  | closer(Order)

pub table Mistake    | message: Str {
  unknown_line       | "expected `key = text`, a section's bracket or a comment"
  missing_key        | "the key is missing"
  text_by_bracket    | "a key can't contain a bracket, and nothing may follow a section's bracket"
  stray_mark         | "a byte-order mark may only start the file"
  long_key           | "the key or its indentation is too long for this --memory"
  stray_header       | "a `!` line may only be at the top of the file"
  stray_continuation | "a `|` line has to come right after an entry"
  stray_closer       | "there's no open section to close"
  wrong_closer       | "this bracket doesn't match the one that opened the section"
  never_closed       | "this section is never closed"
}

pub data BadLine { line: Int, mistake: Mistake }

// The whole file is treated as one sorted section, which is opened on this line.
pub const file_line = 0

// Checks a closing bracket against the innermost open section.
pub fn check_closer(opening_line: Int, opened_as: Order, line: Int, order: Order) fails BadLine {
  if opening_line == file_line { fail BadLine { line, mistake: :stray_closer } }
  if order != opened_as { fail BadLine { line, mistake: :wrong_closer } }
}

// `line` ends with its line feed. If it doesn't, it's just the start of a long line, which is
// enough for the kinds of line that end in free text.
pub fn classify(line: [u8]) -> Line fails Mistake {
  claim if succeeds and result is :entry(key) { is_key_of(line, key) }
  claim if succeeds and result is :opener(key, _) { is_key_of(line, key) }

  start = line.skip(0, blanks)
  first = line.get(start) else fail :long_key
  match first {
    '\n' => return :blank
    '#' => return :comment
    '!' => return :header
    '|' => return :continuation
    else => {}
  }

  stop = start + line[start..].find_in_or_end(key_enders)
  sign = line.get(stop) else fail :long_key
  if sign == '\n' { fail :unknown_line }
  if sign == '=' { return :entry(key_between(line, start, stop)) }

  after = line.get(line.skip(stop + 1, blanks)) else fail :long_key
  if after != '\n' { fail :text_by_bracket }
  order: Order = if sign is '{' | '}' { :sorted } else { :kept }
  if sign is '{' | '[' { return :opener(key_between(line, start, stop), order) }
  if stop > start { fail :text_by_bracket }
  :closer(order)
}

// The lines that nearly all of a file is made of.
pub type CommonLine = entry(Key) | comment | continuation | other

// How much of a line `classify_common` looks at.
pub const head_size = 64

// A quick `classify`, for the first `size` bytes of `head`. The bytes after those make no
// difference. It answers :other whenever it can't tell at a glance.
pub inline fn classify_common(head: [u8], size: Size) -> CommonLine {
  require head.size == head_size, size <= head_size

  filled = ~masks.bitmask_x64(k => (head[k] == ' ') | (head[k] == '\t') | (head[k] == '\r'))
  start = masks.first_set_bit(filled)
  if start >= size { return :other }
  first = head[start]
  if first == '#' { return :comment }
  if first == '|' { return :continuation }

  // A square bracket differs from a curly one by just this bit.
  stop = masks.first_set_bit(masks.bitmask_x64(k => {
    (head[k] == '=') | ((head[k] | 0x20) == '{') | ((head[k] | 0x20) == '}')
  }))

  if stop >= size or stop == start or head[stop] != '=' { return :other }
  if first == '!' or first == byte_order_mark[0] { return :other }
  :entry(Key { start, end: (filled & ((u64(1) << stop) - 1)).bit_width() })
}

spec fn is_key_of(line: [u8], key: Key) -> Bool { key.start < key.end < line.size }

inline fn key_between(line: [u8], start: Size, stop: Size) -> Key fails Mistake {
  require start <= stop < line.size

  var end = stop
  while end > start and blanks.has(line[end - 1]) { end -= 1 }
  if end == start { fail :missing_key }

  // If such a key were sorted to the top, the next run would take the mark for the file's own.
  if line[start] == byte_order_mark[0] and line[start..].starts_with(byte_order_mark) {
    fail :stray_mark
  }

  Key { start, end }
}
