import random
import ./model

// Each key comes before all that follow it, and before no other.
fn check_ascending(words: Str) {
  keys = words.words().list()
  for at, key in keys {
    for other_at, other in keys { expect is_before(key, other) == (at < other_at) }
  }
}

test "numbers compare by value, however long they are" {
  check_ascending(
    "3 12 take0 take007 take8 take10 take18446744073709551616"
      + " take18446744073709551617 take{"9".repeat(29)} take1{"0".repeat(29)}"
      + " take{"9".repeat(300)} take1{"0".repeat(300)} take1{"0".repeat(299)}1"
  )
}

test "a number may end anywhere around the length at which it's searched another way" {
  (nines, zeros) = ("9".repeat(each(29..36)), "0".repeat(each(0, 1, 32)))
  check_ascending(
    "n{zeros}{nines} n{nines}a n{zeros}{nines}b n{zeros}{nines}0 n{nines}0a n{nines}1"
  )
}

test "signs, points, commas and other scripts' digits are ordinary bytes" {
  check_ascending("V20 v v,9 v,10 v-5 v-10 v/ v1 v1.9 v1.10 v1a v2 v10 v: v_1 v١٠ v٢")
}

test "leading zeros only count once all else has tied" {
  check_ascending("a a0 a00 a0x a001 a01 a1 a01. a1x a01y a01y2 a1y02 a1y2 a001y3 a2")
}

test "any two keys compare as the plain model says" (seed: Int) {
  var rng = random.new(seed)
  keys = List.filled_by(20, _ => model.numbered_key(edit rng))
  for a in keys {
    for b in keys {
      expect is_before(a, b) == (model.natural_rank(a) < model.natural_rank(b))
    }
  }
}

test "a code has each number's size in place of its leading zeros" {
  expect code_word("a007.0b", 0).be_bytes() == concat(["a17.0b", [0, 0]])
  expect code_word("a007.0b12345678", 1).be_bytes() == "17.0b812".bytes
  expect code_word("x123456789", 0).be_bytes() == concat(["x9", [0, 0, 0, 9], "12"])
  expect code_word("5".repeat(258), 0).be_bytes() == concat(["9", [0, 0, 1, 2], "555"])
  expect code_word("ab", 1) == u64('b') << 56 and code_word("ab", 2) == 0
}
