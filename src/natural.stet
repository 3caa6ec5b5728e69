// The order of keys that `--natural` asks for. A key is a series of pieces, each of which is a
// whole run of digits or any other single byte.

const digits = ascii_set("0123456789")
const zeros = ascii_set("0")

// What a key is compared by. A run of digits stands among the other bytes as any digit would, and
// is followed by its value, which in a claim has no limit.
pub spec fn pieces(key: [u8]) -> [Int] {
  decreases key.size

  if key.size == 0 { return [] }
  size = key.skip(0, digits)
  if size == 0 { return [Int(key[0])] + pieces(key[1..]) }
  [Int('0'), value_of_digits(key[..size], 10)] + pieces(key[size..])
}

// Keys that differ only in leading zeros go by their bytes, so no two different keys tie.
pub spec fn precedes(a: [u8], b: [u8]) -> Bool {
  pieces(a) < pieces(b) or (pieces(a) == pieces(b) and a < b)
}

pub fn is_before(a: [u8], b: [u8]) -> Bool {
  claim result == precedes(a, b)

  var in_a = 0, in_b = 0
  while in_a < a.size and in_b < b.size {
    if a[in_a].is_digit() and b[in_b].is_digit() {
      (x, y) = (number_at(a, in_a), number_at(b, in_b))
      if x.size() != y.size() { return x.size() < y.size() }
      if a[x.start..x.end] != b[y.start..y.end] { return a[x.start..x.end] < b[y.start..y.end] }
      (in_a, in_b) = (x.end, y.end)
    } else {
      if a[in_a] != b[in_b] { return a[in_a] < b[in_b] }
      (in_a, in_b) = (in_a + 1, in_b + 1)
    }
  }

  if in_a == a.size and in_b == b.size { a < b } else { in_a == a.size }
}

// Where a run's digits are, without its leading zeros. Of two numbers, the longer is then the
// larger.
data Number { start: Size, end: Size }

inline fn Number.size(self) -> Int { @end - @start }

inline fn number_at(key: [u8], at: Size) -> Number {
  start = key.skip(at, zeros)
  Number { start, end: key.skip(start, digits) }
}
