// The order of keys that `--natural` asks for. A key is a series of pieces, each of which is a
// whole run of digits or any other single byte.
part proofs/natural

const digits = ascii_set("0123456789")

// What a key is compared by. A run of digits stands among the other bytes as any digit would, and
// is followed by its value, which in a claim has no limit.
pub spec fn pieces(key: [u8]) -> [Int] {
  decreases key.size

  if key.size == 0 { return [] }
  size = key.skip(0, digits)
  if size == 0 { return [Int(key[0])] + pieces(key[1..]) }
  [Int('0'), value(key[..size])] + pieces(key[size..])
}

spec fn value(run: [u8]) -> Int { value_of_digits(run, 10) }

// Keys that differ only in leading zeros go by their bytes, so no two different keys tie.
pub spec fn precedes(a: [u8], b: [u8]) -> Bool {
  pieces(a) < pieces(b) or (pieces(a) == pieces(b) and a < b)
}

// Where two keys are otherwise alike, the one with the smaller number comes first.
pub proof fn smaller_number_is_first(start: [u8], small: [u8], large: [u8], rest: [u8]) {
  require is_all_digits(small), is_all_digits(large), small.size > 0, value(small) < value(large)
  require not ends_with_digit(start), not starts_with_digit(rest)
  claim precedes(start + small + rest, start + large + rest)
  claim not precedes(start + large + rest, start + small + rest)

  prove small.skip(0, digits) == small.size and large.skip(0, digits) == large.size

  // Each key's pieces are those of its start, its number and its rest.
  pieces_join(small, rest)
  pieces_join(large, rest)
  pieces_join(start, small + rest)
  pieces_join(start, large + rest)
}

spec fn is_all_digits(run: [u8]) -> Bool {
  every byte in run { '0' <= byte <= '9' }
}

spec fn starts_with_digit(key: [u8]) -> Bool { key.size > 0 and '0' <= key[0] <= '9' }

spec fn ends_with_digit(key: [u8]) -> Bool { key.size > 0 and '0' <= key[key.size - 1] <= '9' }

pub fn is_before(a: [u8], b: [u8]) -> Bool {
  claim result == precedes(a, b)
  claim never panics
  claim terminates

  shared = whole_pieces(a.common_prefix(b))
  proof shared_start_ties(a, b, shared)
  var in_a = shared, in_b = shared
  while in_a < a.size and in_b < b.size {
    // What's left of the keys still decides their order.
    invariant ties_up_to(a, b, in_a, in_b)

    if a[in_a].is_digit() and b[in_b].is_digit() {
      (x, y) = (number_at(a, in_a), number_at(b, in_b))
      proof numbers_decide(a, b, in_a, in_b, x, y)
      if x.size() != y.size() { return x.size() < y.size() }
      if a[x.start..x.end] != b[y.start..y.end] { return a[x.start..x.end] < b[y.start..y.end] }
      (in_a, in_b) = (x.end, y.end)
    } else {
      proof bytes_decide(a, b, in_a, in_b)
      if a[in_a] != b[in_b] { return a[in_a] < b[in_b] }
      (in_a, in_b) = (in_a + 1, in_b + 1)
    }
  }

  if in_a == a.size and in_b == b.size { a < b } else { in_a == a.size }
}

// Returns how much of the start of a key is whole pieces, whatever comes after it.
pub inline fn whole_pieces(start: [u8]) -> Size {
  claim result <= start.size and not ends_with_digit(start[..result])

  var size = start.size
  while size > 0 and start[size - 1].is_digit() { size -= 1 }
  size
}

// Where a run's digits are, without its leading zeros. Of two numbers, the longer is then the
// larger.
data Number { start: Size, end: Size }

inline fn Number.size(self) -> Int { @end - @start }

inline fn number_at(key: [u8], at: Size) -> Number {
  require at < key.size, key[at].is_digit()
  claim is_number_at(key, at, result) and at < result.end

  // Most numbers are too short for `skip` to pay.
  var start = at
  while start < key.size and key[start] == '0' { start += 1 }
  var end = start
  short_end = min(start + 32, key.size)
  while end < short_end and key[end].is_digit() { end += 1 }
  if end == start + 32 { end = key.skip(end, digits) }
  Number { start, end }
}

// A key's code is a series of bytes that sort as its pieces do. It's the key with each run's
// leading zeros replaced by the size of its number: one digit, and for a size of 9 or more, four
// more bytes.
//
// Returns the eight bytes of it that follow the first `depth`, with zeros for those past its end.
pub inline fn code_word(key: [u8], depth: Size) -> u64 {
  var word = Word { next: -depth }, at = 0
  while at < key.size and not word.is_full() {
    if not key[at].is_digit() {
      word.add(key[at])
      at += 1
      continue
    }

    number = number_at(key, at)
    word.add('0' + u8(min(number.size(), 9)))
    if number.size() >= 9 { word.add_all(u32(number.size()).be_bytes()) }
    word.add_all(key[number.start..number.end])
    at = number.end
  }

  word.bits
}

// `next` is the next byte's place, counting from the top. Those before the top are left out.
type Word { bits: u64 = 0, next: Int }

inline fn Word.is_full(self) -> Bool { @next >= 8 }

inline fn Word.add(edit self, byte: u8) {
  if 0 <= @next < 8 { @bits |= u64(byte) << (56 - 8 * @next) }
  @next += 1
}

inline fn Word.add_all(edit self, bytes: [u8]) {
  for byte in bytes.first_items(max(8 - @next, 0)) { @add(byte) }
}
