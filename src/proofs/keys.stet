// Why sorting packed numbers sorts the keys.
part of keys

// A key is packed as if it went on with zeros.
spec fn padded(key: [u8], at: Int) -> u8 {
  if 0 <= at < key.size { key[at] } else { 0 }
}

spec fn agree(a: [u8], b: [u8], depth: Int) -> Bool {
  every at in 0..depth { padded(a, at) == padded(b, at) }
}

spec fn all_agree<T: Keyed>(text: [u8], items: [T], indexes: [u64], depth: Int) -> Bool {
  every at in 0..indexes.size {
    agree(key_at(text, items, indexes[at]), key_at(text, items, indexes[0]), depth)
  }
}

// Eight bytes of a key, with the first at the top.
spec fn word_of(key: [u8], depth: Int) -> u64 {
  opaque

  claim every k in 0..8 { byte_of(result, 7 - k) == padded(key, depth + k) }

  (u64(padded(key, depth)) <<% 56)
    | (u64(padded(key, depth + 1)) <<% 48)
    | (u64(padded(key, depth + 2)) <<% 40)
    | (u64(padded(key, depth + 3)) <<% 32)
    | (u64(padded(key, depth + 4)) <<% 24)
    | (u64(padded(key, depth + 5)) <<% 16)
    | (u64(padded(key, depth + 6)) <<% 8)
    | u64(padded(key, depth + 7))
}

spec fn packed_of(key: [u8], depth: Int, mask: u64, index: u64) -> u64 {
  (word_of(key, depth) & ~mask) | index
}

proof fn same_bytes_same_word(a: u64, b: u64) {
  require every k in 0..8 { byte_of(a, 7 - k) == byte_of(b, 7 - k) }
  claim a == b by bits
}

proof fn leading_bytes_are_kept(word: u64, count: Int) {
  require 0 <= count <= 8
  claim every k in 0..8 {
    byte_of(word & leading_bytes[count], 7 - k) == if k < count { byte_of(word, 7 - k) } else { 0 }
  }
}

proof fn first_byte_is_highest(text: [u8], at: Int) {
  require 0 <= at, at + 8 <= text.size <= 1 << 48
  claim every k in 0..8 { byte_of(text.load_be64(at), 7 - k) == text[at + k] }
}

// Two words first differ at the byte where their bits do, and that byte decides their order.
proof fn first_difference(a: u64, b: u64) {
  claim every k in 0..8 {
    if k < (a ^ b).leading_zeros() / 8 { byte_of(a, 7 - k) == byte_of(b, 7 - k) }
  } by bits

  claim every k in 0..8 {
    if a < b and k == (a ^ b).leading_zeros() / 8 { byte_of(a, 7 - k) < byte_of(b, 7 - k) }
  } by bits

  claim a == b or (a ^ b).leading_zeros() < 64 by bits
}

proof fn words_agree(a: [u8], b: [u8], depth: Int, count: Int) {
  require agree(a, b, depth)
  require 0 <= count <= (word_of(a, depth) ^ word_of(b, depth)).leading_zeros() / 8
  claim agree(a, b, depth + count)

  first_difference(word_of(a, depth), word_of(b, depth))
}

// Padding can make different keys tie, but never puts them in the wrong order.
proof fn byte_decides(a: [u8], b: [u8], at: Int) {
  require at >= 0, agree(a, b, at), padded(a, at) < padded(b, at)
  claim a < b
}

proof fn word_decides(a: [u8], b: [u8], depth: Int) {
  require depth >= 0, agree(a, b, depth), word_of(a, depth) < word_of(b, depth)
  claim a < b

  count = (word_of(a, depth) ^ word_of(b, depth)).leading_zeros() / 8
  first_difference(word_of(a, depth), word_of(b, depth))
  byte_decides(a, b, depth + count)
}

spec fn is_mask(mask: u64) -> Bool { mask & (mask +% 1) == 0 }

// Packed numbers either tie above their indexes, and then more of their keys agree, or else they're
// in their keys' order.
proof fn packed_order(a: [u8], b: [u8], depth: Int, mask: u64, i: u64, j: u64) {
  require depth >= 0, agree(a, b, depth), is_mask(mask), i <= mask, j <= mask
  claim if (packed_of(a, depth, mask, i) ^ packed_of(b, depth, mask, j)) <= mask {
    agree(a, b, depth + mask.leading_zeros() / 8)
  }

  claim if (packed_of(a, depth, mask, i) | mask) < packed_of(b, depth, mask, j) { a < b }

  (x, y) = (word_of(a, depth), word_of(b, depth))
  (p, q) = ((x & ~mask) | i, (y & ~mask) | j)
  prove if (p ^ q) <= mask { mask.leading_zeros() <= (x ^ y).leading_zeros() } by bits
  prove if (p | mask) < q { x < y } by bits
  if (p ^ q) <= mask { words_agree(a, b, depth, mask.leading_zeros() / 8) }
  if (p | mask) < q { word_decides(a, b, depth) }
}

proof fn index_is_kept(word: u64, mask: u64, index: u64) {
  require is_mask(mask), index <= mask
  claim ((word & ~mask) | index) & mask == index and index & mask == index by bits
}

spec fn unpacked(packed: [u64], mask: u64) -> [u64] { packed.map(number => number & mask) }

// The numbers are in order, and each was packed at `depth` from a key that agrees up to there.
spec fn are_sorted_numbers<T: Keyed>(
  text: [u8],
  items: [T],
  packed: [u64],
  depth: Int,
  mask: u64,
) -> Bool {
  opaque
  (every k in 0..packed.size {
    packed[k] & mask < items.size
      and packed[k]
        == packed_of(key_at(text, items, packed[k] & mask), depth, mask, packed[k] & mask)
  })
    and (every k in 0..packed.size {
      every j in 0..packed.size {
        agree(key_at(text, items, packed[j] & mask), key_at(text, items, packed[k] & mask), depth)
      }
    })
    and (every k in 0..packed.size {
      every j in 0..k { packed[j] <= packed[k] }
    })
}

proof fn sorted_numbers<T: Keyed>(
  text: [u8],
  items: [T],
  given: [u64],
  unsorted: [u64],
  packed: [u64],
  depth: Int,
  mask: u64,
) {
  require is_permutation(packed, unsorted), every k in 1..packed.size { packed[k - 1] <= packed[k] }
  require given.size == unsorted.size, all_agree(text, items, given, depth)
  require every k in 0..given.size { given[k] < items.size and unsorted[k] & mask == given[k] }
  require every k, index in given {
    unsorted[k] == packed_of(key_at(text, items, index), depth, mask, index)
  }

  claim is_permutation(unpacked(packed, mask), given)
  claim are_sorted_numbers(text, items, packed, depth, mask)

  prove unpacked(unsorted, mask) == given

  permutation_has_same_items(packed, unsorted)
  prove every k in 0..packed.size {
    packed[k] & mask < items.size
      and packed[k]
        == packed_of(key_at(text, items, packed[k] & mask), depth, mask, packed[k] & mask)
  }

  prove every k in 0..packed.size {
    agree(key_at(text, items, packed[k] & mask), key_at(text, items, given[0]), depth)
  }

  prove every k in 0..packed.size {
    every j in 0..k { packed[j] <= packed[k] }
  }
}

spec fn is_tie(packed: [u64], start: Int, end: Int, mask: u64) -> Bool {
  0 <= start < end <= packed.size
    and (every k in start..end { packed[k] ^ packed[start] <= mask })
    and (end == packed.size or packed[end] ^ packed[start] > mask)
}

// Each of the keys before `end` is less than each of the others.
spec fn is_split_at<T: Keyed>(text: [u8], items: [T], order: [u64], start: Int, end: Int) -> Bool {
  0 <= start <= end <= order.size and every j in start..end {
    every k in end..order.size {
      key_at(text, items, order[j]) < key_at(text, items, order[k])
    }
  }
}

proof fn tie_is_apart<T: Keyed>(
  text: [u8],
  items: [T],
  packed: [u64],
  start: Int,
  end: Int,
  depth: Int,
  mask: u64,
) {
  require depth >= 0, is_mask(mask), are_sorted_numbers(text, items, packed, depth, mask)
  require is_tie(packed, start, end, mask)
  claim every index in unpacked(packed, mask)[start..end] { index < items.size }
  claim all_agree(text, items, unpacked(packed, mask)[start..end], depth + mask.leading_zeros() / 8)
  claim is_split_at(text, items, unpacked(packed, mask), start, end)

  order = unpacked(packed, mask)
  prove every k in start..end {
    agree(
      key_at(text, items, order[k]),
      key_at(text, items, order[start]),
      depth + mask.leading_zeros() / 8,
    )
  } by {
    packed_order(
      key_at(text, items, order[k]),
      key_at(text, items, order[start]),
      depth,
      mask,
      order[k],
      order[start],
    )
  }

  prove every j in start..end {
    every k in end..order.size {
      key_at(text, items, order[j]) < key_at(text, items, order[k])
    }
  } by {
    past_the_tie(packed[start], packed[j], packed[end], packed[k], mask)
    packed_order(
      key_at(text, items, order[j]),
      key_at(text, items, order[k]),
      depth,
      mask,
      order[j],
      order[k],
    )
  }
}

proof fn past_the_tie(first: u64, tied: u64, next: u64, later: u64, mask: u64) {
  require is_mask(mask), tied ^ first <= mask, next ^ first > mask, first <= next <= later
  claim (tied | mask) < later by bits
}

// `done` has the first items of `order`, sorted, and the keys of the rest are all greater.
spec fn is_sorted_up_to<T: Keyed>(
  text: [u8],
  items: [T],
  done: [u64],
  order: [u64],
  has_duplicates: Bool,
) -> Bool {
  opaque
  done.size <= order.size
    and is_permutation(done, order[..done.size])
    and is_in_order(:bytewise, text, items, done)
    and has_duplicates == has_repeat(text, items, done)
    and (done.size == 0 or every k in done.size..order.size {
      key_at(text, items, done[done.size - 1]) < key_at(text, items, order[k])
    })
}

proof fn tie_is_added<T: Keyed>(
  text: [u8],
  items: [T],
  done: [u64],
  tie: [u64],
  order: [u64],
  had_duplicates: Bool,
  has_repeats: Bool,
) {
  require is_sorted_up_to(text, items, done, order, had_duplicates), tie.size > 0
  require is_split_at(text, items, order, done.size, done.size + tie.size)
  require is_permutation(tie, order[done.size..done.size + tie.size])
  require is_in_order(:bytewise, text, items, tie), has_repeats == has_repeat(text, items, tie)
  claim is_sorted_up_to(text, items, done + tie, order, had_duplicates or has_repeats)

  (start, end) = (done.size, done.size + tie.size)
  prove start == 0 or key_at(text, items, done[start - 1]) < key_at(text, items, tie[0])
}

spec fn is_each_index_once(indexes: [u64]) -> Bool {
  (every rank in 0..indexes.size { indexes[rank] < indexes.size })
    and (every rank in 0..indexes.size {
      every lower in 0..rank { indexes[lower] != indexes[rank] }
    })
    and (every index in 0..indexes.size {
      any rank in 0..indexes.size { indexes[rank] == index }
    })
}

proof fn each_index_once(indexes: [u64], given: [u64]) {
  require is_permutation(indexes, given), every at in 0..given.size { given[at] == at }
  claim is_each_index_once(indexes)
}

proof fn all_in_order<T: Keyed>(collation: Collation, text: [u8], items: [T], indexes: [u64]) {
  require is_in_order(collation, text, items, indexes)
  claim every rank in 0..indexes.size {
    every lower in 0..rank {
      may_follow(collation, text, items, indexes[rank], indexes[lower])
    }
  }
}

// In a sorted list, if any two keys are equal then two neighbors are.
proof fn equal_keys_meet<T: Keyed>(collation: Collation, text: [u8], items: [T], indexes: [u64]) {
  require indexes.size == items.size,
    is_each_index_once(indexes),
    is_in_order(collation, text, items, indexes)
  claim has_repeat(text, items, indexes) == has_equal_keys(text, items)

  if not has_repeat(text, items, indexes) {
    all_in_order(collation, text, items, indexes)
    prove every rank in 0..indexes.size {
      every lower in 0..rank {
        key_at(text, items, indexes[lower]) != key_at(text, items, indexes[rank])
      }
    }
  }
}
