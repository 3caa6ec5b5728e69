// The order of keys that `--natural` asks for. A key is a series of pieces, each of which is a
// whole run of digits or any other single byte.

const digits = ascii_set("0123456789")

// What a key is compared by. A run of digits stands among the other bytes as any digit would, and
// is followed by its value, which in a claim has no limit.
pub spec fn pieces(key: [u8]) -> [Int] {
  decreases key.size

  if key.size == 0 { return [] }
  size = key.skip(0, digits)
  if size == 0 { return [Int(key[0])] + pieces(key[1..]) }
  [Int('0'), value_of_digits(key[..size], 10)] + pieces(key[size..])
}

// Keys that differ only in leading zeros go by their bytes, so no two different keys tie.
pub spec fn precedes(a: [u8], b: [u8]) -> Bool {
  pieces(a) < pieces(b) or (pieces(a) == pieces(b) and a < b)
}

pub fn is_before(a: [u8], b: [u8]) -> Bool {
  claim result == precedes(a, b)

  shared = whole_pieces(a.common_prefix(b))
  var in_a = shared, in_b = shared
  while in_a < a.size and in_b < b.size {
    if a[in_a].is_digit() and b[in_b].is_digit() {
      (x, y) = (number_at(a, in_a), number_at(b, in_b))
      if x.size() != y.size() { return x.size() < y.size() }
      if a[x.start..x.end] != b[y.start..y.end] { return a[x.start..x.end] < b[y.start..y.end] }
      (in_a, in_b) = (x.end, y.end)
    } else {
      if a[in_a] != b[in_b] { return a[in_a] < b[in_b] }
      (in_a, in_b) = (in_a + 1, in_b + 1)
    }
  }

  if in_a == a.size and in_b == b.size { a < b } else { in_a == a.size }
}

// Returns how much of the start of a key is whole pieces, whatever comes after it.
pub inline fn whole_pieces(start: [u8]) -> Size {
  var size = start.size
  while size > 0 and start[size - 1].is_digit() { size -= 1 }
  size
}

// Where a run's digits are, without its leading zeros. Of two numbers, the longer is then the
// larger.
data Number { start: Size, end: Size }

inline fn Number.size(self) -> Int { @end - @start }

inline fn number_at(key: [u8], at: Size) -> Number {
  // Most numbers are too short for `skip` to pay.
  var start = at
  while start < key.size and key[start] == '0' { start += 1 }
  var end = start
  while end < key.size and key[end].is_digit() { end += 1 }
  Number { start, end }
}

// A key's code is a series of bytes that sort as its pieces do. It's the key with each run's
// leading zeros replaced by the size of its number: one digit, and for a size of 9 or more, four
// more bytes.
//
// Returns the eight bytes of it that follow the first `depth`, with zeros for those past its end.
pub inline fn code_word(key: [u8], depth: Size) -> u64 {
  var word = Word { next: -depth }, at = 0
  while at < key.size and not word.is_full() {
    if not key[at].is_digit() {
      word.add(key[at])
      at += 1
      continue
    }

    number = number_at(key, at)
    word.add('0' + u8(min(number.size(), 9)))
    if number.size() >= 9 { word.add_all(u32(number.size()).be_bytes()) }
    word.add_all(key[number.start..number.end])
    at = number.end
  }

  word.bits
}

// `next` is the next byte's place, counting from the top. Those before the top are left out.
type Word { bits: u64 = 0, next: Int }

inline fn Word.is_full(self) -> Bool { @next >= 8 }

inline fn Word.add(edit self, byte: u8) {
  if 0 <= @next < 8 { @bits |= u64(byte) << (56 - 8 * @next) }
  @next += 1
}

inline fn Word.add_all(edit self, bytes: [u8]) {
  for byte in bytes.first_items(max(8 - @next, 0)) { @add(byte) }
}
