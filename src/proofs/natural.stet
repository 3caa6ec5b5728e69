// Why comparing two keys' digits compares their numbers.
part of natural

spec fn has_no_leading_zero(number: [u8]) -> Bool {
  is_all_digits(number) and (number.size == 0 or number[0] != '0')
}

proof fn zeros_add_nothing(run: [u8], count: Int) {
  require 0 <= count <= run.size, every k in 0..count { run[k] == '0' }
  decreases run.size
  claim value(run) == value(run[count..])

  if run.size > 0 {
    zeros_add_nothing(run[..run.size - 1], min(count, run.size - 1))
  }
}

proof fn digits_decide(x: [u8], y: [u8]) {
  require is_all_digits(x), is_all_digits(y), x.size == y.size
  decreases x.size
  claim (value(x) < value(y)) == (x < y)
  claim (value(x) == value(y)) == (x == y)

  if x.size > 0 {
    last = x.size - 1
    digits_decide(x[..last], y[..last])
    if x[..last] == y[..last] { less_past(x, y, last) } else { less_before(x, y, last) }
  }
}

proof fn numbers_compare(x: [u8], y: [u8]) {
  require has_no_leading_zero(x), has_no_leading_zero(y)
  claim (value(x) < value(y)) == (x.size < y.size or (x.size == y.size and x < y))
  claim (value(x) == value(y)) == (x == y)

  if x.size == y.size { digits_decide(x, y) }
}

// A key's pieces can be taken from its two parts, unless the cut is in a run of digits.
proof fn pieces_join(start: [u8], rest: [u8]) {
  require not (ends_with_digit(start) and starts_with_digit(rest))
  decreases start.size
  claim pieces(start + rest) == pieces(start) + pieces(rest)

  if start.size > 0 {
    size = start.skip(0, digits)
    prove (start + rest).skip(0, digits) == size
    pieces_join(start[max(size, 1)..], rest)
  }
}

spec fn is_number_at(key: [u8], at: Int, number: Number) -> Bool {
  0 <= at <= number.start <= number.end <= key.size
    and (every k in at..number.start { key[k] == '0' })
    and has_no_leading_zero(key[number.start..number.end])
    and (number.end == key.size or not key[number.end].is_digit())
}

proof fn number_piece(key: [u8], at: Int, number: Number) {
  require is_number_at(key, at, number), at < number.end
  claim pieces(key[at..])
    == [Int('0'), value(key[number.start..number.end])] + pieces(key[number.end..])

  zeros_add_nothing(key[at..number.end], number.start - at)
}

// The rest of each key compares as the whole does.
spec fn ties_up_to(a: [u8], b: [u8], in_a: Int, in_b: Int) -> Bool {
  0 <= in_a <= a.size
    and 0 <= in_b <= b.size
    and (pieces(a) < pieces(b)) == (pieces(a[in_a..]) < pieces(b[in_b..]))
    and (pieces(a) == pieces(b)) == (pieces(a[in_a..]) == pieces(b[in_b..]))
}

proof fn shared_start_ties(a: [u8], b: [u8], size: Int) {
  require 0 <= size <= min(a.size, b.size), a[..size] == b[..size], not ends_with_digit(a[..size])
  claim ties_up_to(a, b, size, size)

  pieces_join(a[..size], a[size..])
  pieces_join(a[..size], b[size..])
}

proof fn numbers_decide(a: [u8], b: [u8], in_a: Int, in_b: Int, x: Number, y: Number) {
  require ties_up_to(a, b, in_a, in_b), is_number_at(a, in_a, x), is_number_at(b, in_b, y)
  require in_a < x.end, in_b < y.end
  claim if a[x.start..x.end] == b[y.start..y.end] {
    ties_up_to(a, b, x.end, y.end)
  } else if x.size() == y.size() {
    precedes(a, b) == (a[x.start..x.end] < b[y.start..y.end])
  } else {
    precedes(a, b) == (x.size() < y.size())
  }

  number_piece(a, in_a, x)
  number_piece(b, in_b, y)
  numbers_compare(a[x.start..x.end], b[y.start..y.end])
}

proof fn bytes_decide(a: [u8], b: [u8], in_a: Int, in_b: Int) {
  require ties_up_to(a, b, in_a, in_b), in_a < a.size, in_b < b.size
  require not (a[in_a].is_digit() and b[in_b].is_digit())
  claim if a[in_a] == b[in_b] {
    ties_up_to(a, b, in_a + 1, in_b + 1)
  } else {
    precedes(a, b) == (a[in_a] < b[in_b])
  }
}
