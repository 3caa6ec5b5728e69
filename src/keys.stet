// Sorts items by keys that are in one text. A few bytes of each key are packed into a number along
// with the item's index, and those numbers are sorted. Only items that tie are looked at again.
part proofs/keys

import sorted/numbers
import ./natural

// A sort loads whole words of a key, so the text needs this many bytes after any key.
pub const sort_padding = 8

// Where a key is in the text. Items with equal keys are sorted by their lines.
pub data Place { start: u32, end: u32, line: Int }

// Whether the text has all of this key, and the padding after it.
inline fn Place.lies_in(self, text: [u8]) -> Bool { @start <= @end <= text.size - sort_padding }

pub trait Keyed { place(self) -> Place }

// Which of two keys comes first. In either order, two keys only tie if they have the same bytes.
pub type Collation = bytewise | natural

pub spec fn Collation.precedes(self, a: [u8], b: [u8]) -> Bool {
  match self {
    :bytewise => a < b
    :natural => natural.precedes(a, b)
  }
}

pub inline fn Collation.is_before(self, a: [u8], b: [u8]) -> Bool {
  claim result == @precedes(a, b)

  match self {
    :bytewise => a < b
    :natural => natural.is_before(a, b)
  }
}

// It's quicker to compare a few keys than to pack them.
const max_compared = 3

// Keys that keep on tying are compared too, which limits the recursion.
const max_rounds = 32

// The result of a sort, which keeps its memory for the next one.
pub type Ranking {
  pub readonly collation: Collation,
  indexes: List<u64> = [],
  pub readonly has_duplicates: Bool = false,
}

pub fn Ranking.new(capacity: Size, collation: Collation) -> Ranking {
  var ranking = Ranking { collation }
  ranking.indexes.reserve_exact(capacity)
  ranking
}

// Returns the index of the item that has this rank, counting from 0.
pub inline fn Ranking.index(self, rank: Size) -> Size { Size(@indexes[rank]) }

pub fn Ranking.sort<T: Keyed>(edit self, text: [u8], items: [T]) {
  require every item in items { item.place().lies_in(text) }
  claim @collation == old @collation
  claim @lists_once(items.size)
  claim @is_sorted(text, items)
  claim @has_duplicates == has_equal_keys(text, items)

  collation = @collation
  @indexes.grow_to(items.size, 0)
  edit indexes = @indexes[..items.size]
  for at in 0..indexes.size { indexes[at] = u64(at) }
  spec given = indexes
  has_duplicates = match collation {
    :bytewise => sort_from(text, items, edit indexes, 0, 0)
    :natural => sort_naturally(text, items, edit indexes)
  }

  proof each_index_once(indexes, given)
  proof all_in_order(collation, text, items, indexes)
  proof equal_keys_meet(collation, text, items, indexes)
  spec ranked = indexes
  @has_duplicates = has_duplicates
  prove every rank in 0..items.size { @item_at(rank) == ranked[rank] }
}

// What `index` returns, for claims.
pub spec fn Ranking.item_at(self, rank: Int) -> Int { Int(@indexes.get(rank) else 0) }

// Each of this many items has one rank, and no two have the same.
pub spec fn Ranking.lists_once(self, count: Int) -> Bool {
  (every rank in 0..count { 0 <= @item_at(rank) < count })
    and (every rank in 0..count {
      every lower in 0..rank { @item_at(lower) != @item_at(rank) }
    })
    and (every index in 0..count {
      any rank in 0..count { @item_at(rank) == index }
    })
}

// No item precedes one that has a lower rank.
pub spec fn Ranking.is_sorted<T: Keyed>(self, text: [u8], items: [T]) -> Bool {
  every rank in 0..items.size {
    every lower in 0..rank {
      may_follow(@collation, text, items, @item_at(rank), @item_at(lower))
    }
  }
}

pub spec fn has_equal_keys<T: Keyed>(text: [u8], items: [T]) -> Bool {
  any index in 0..items.size {
    any other in 0..index { key_at(text, items, other) == key_at(text, items, index) }
  }
}

// A key's bytes. Claims need some for any place, so one that's not in the text is cut short.
pub spec fn key_of(text: [u8], place: Place) -> [u8] {
  end = min(Int(place.end), text.size)
  text[min(Int(place.start), end)..end]
}

// The order that's wanted: by key, and by line if those are equal.
pub spec fn precedes(collation: Collation, text: [u8], a: Place, b: Place) -> Bool {
  collation.precedes(key_of(text, a), key_of(text, b))
    or (key_of(text, a) == key_of(text, b) and a.line < b.line)
}

pub spec fn place_at<T: Keyed>(items: [T], index: Int) -> Place {
  if 0 <= index < items.size { items[index].place() } else { Place { start: 0, end: 0, line: 0 } }
}

pub spec fn key_at<T: Keyed>(text: [u8], items: [T], index: Int) -> [u8] {
  key_of(text, place_at(items, index))
}

// No item precedes the one that's listed just before it.
spec fn is_in_order<T: Keyed>(
  collation: Collation,
  text: [u8],
  items: [T],
  indexes: [u64],
) -> Bool {
  every at in 1..indexes.size {
    may_follow(collation, text, items, indexes[at], indexes[at - 1])
  }
}

// Some item has the same key as the one that's listed just before it.
spec fn has_repeat<T: Keyed>(text: [u8], items: [T], indexes: [u64]) -> Bool {
  any at in 1..indexes.size {
    key_at(text, items, indexes[at]) == key_at(text, items, indexes[at - 1])
  }
}

pub inline fn is_before(collation: Collation, text: [u8], a: Place, b: Place) -> Bool {
  claim result == precedes(collation, text, a, b)

  (a_key, b_key) = (text[a.start..a.end], text[b.start..b.end])
  match collation {
    :bytewise => (a_key, a.line) < (b_key, b.line)
    :natural => if a_key == b_key { a.line < b.line } else { natural.is_before(a_key, b_key) }
  }
}

// Sorts the indexes of items whose keys agree up to `depth`, once short ones are padded with zeros.
// Returns whether any of the keys are equal.
fn sort_from<T: Keyed>(
  text: [u8],
  items: [T],
  edit indexes: [u64],
  depth: Size,
  round: Int,
) -> Bool {
  proved require every index in indexes { index < items.size }
  proved require all_agree(text, items, indexes, depth)
  claim is_permutation(indexes, old indexes)
  claim is_in_order(:bytewise, text, items, indexes)
  claim result == has_repeat(text, items, indexes)

  if indexes.size <= max_compared or round == max_rounds {
    return sort_by_comparing(:bytewise, text, items, edit indexes)
  }

  mask = index_mask(items.size)
  packed_from = pack(text, items, edit indexes, depth, mask) else {
    unpack(edit indexes, mask)
    prove indexes == old indexes
    return sort_by_comparing(:bytewise, text, items, edit indexes)
  }

  spec unsorted = indexes
  numbers.sort_u64s(edit indexes)
  tied_depth = packed_from + mask.leading_zeros() / 8
  spec packed = indexes
  spec order = unpacked(packed, mask)
  proof sorted_numbers(text, items, old indexes, unsorted, packed, packed_from, mask)

  var has_duplicates = false, start = 0
  while start < indexes.size {
    invariant 0 <= start <= indexes.size and indexes[start..] == packed[start..]
    invariant is_sorted_up_to(text, items, indexes[..start], order, has_duplicates)

    spec done = indexes[..start]
    end = unpack_tie(edit indexes, start, mask)
    prove indexes[start..end] == order[start..end]
    proof tie_is_apart(text, items, packed, start, end, packed_from, mask)
    has_repeats =
      end - start > 1 and sort_from(text, items, edit indexes[start..end], tied_depth, round + 1)
    prove is_permutation(indexes[start..end], order[start..end])
    proof tie_is_added(text, items, done, indexes[start..end], order, has_duplicates, has_repeats)
    if has_repeats { has_duplicates = true }
    start = end
  }

  has_duplicates
}

// The low bits, which are enough for any item's index.
inline fn index_mask(count: Size) -> u64 {
  claim is_mask(result) and count - 1 <= result

  (u64(1) << u32(count - 1).bit_width()) - 1
}

inline fn unpack(edit packed: [u64], mask: u64) {
  claim every k in 0..packed.size { packed[k] == (old packed)[k] & mask }

  for edit number in packed { number &= mask }
}

// Unpacks the numbers from `start` on that differ only in their indexes, and returns their end.
inline fn unpack_tie(edit packed: [u64], start: Size, mask: u64) -> Size {
  require start < packed.size
  claim start < result <= packed.size and is_tie(old packed, start, result, mask)
  claim every k in 0..packed.size {
    packed[k] == if start <= k < result { (old packed)[k] & mask } else { (old packed)[k] }
  }

  first = packed[start]
  packed[start] = first & mask
  var end = start + 1
  while end < packed.size and (packed[end] ^ first) <= mask {
    packed[end] &= mask
    end += 1
  }

  end
}

// Puts bytes of each key above its index. It skips those that all of the keys share, and returns
// the depth that it got to, or none if the keys ran out first.
fn pack<T: Keyed>(text: [u8], items: [T], edit indexes: [u64], depth: Size, mask: u64) -> Size? {
  proved require is_mask(mask) and every index in indexes { index <= mask }
  proved require all_agree(text, items, indexes, depth)
  claim every k in 0..indexes.size { indexes[k] & mask == (old indexes)[k] }
  claim if result is some(reached) { all_agree(text, items, old indexes, reached) }
  claim if result is some(reached) {
    every k, index in old indexes {
      indexes[k] == packed_of(key_at(text, items, index), reached, mask, index)
    }
  }

  spec given = indexes

  var at = depth
  loop {
    invariant every k in 0..indexes.size { indexes[k] & mask == given[k] }
    invariant all_agree(text, items, given, at)

    first = word_at(text, items[Size(indexes[0] & mask)].place(), at)
    var differences: u64 = 0, longest: u32 = 0
    for done, edit packed in indexes {
      invariant every k in 0..done {
        word_of(key_at(text, items, given[k]), at) ^ first <= differences
      }

      index = packed & mask
      prove index == given[done]
      place = items[Size(index)].place()
      word = word_at(text, place, at)
      differences |= word ^ first
      longest = max(longest, place.end - place.start)
      proof index_is_kept(word, mask, index)
      packed = (word & ~mask) | index
    }

    if differences == 0 and longest <= at + 8 { return none }

    // Another pass is only worth it if it gains a few bytes, and the keys have more to give.
    shared = differences.leading_zeros() / 8
    if shared < 3 or longest <= at + (mask.leading_zeros() / 8) { return at }
    prove every k in 0..given.size {
      agree(key_at(text, items, given[k]), key_at(text, items, given[0]), at + shared)
    } by {
      words_agree(key_at(text, items, given[k]), key_at(text, items, given[0]), at, shared)
    }

    at += shared
  }
}

const leading_bytes: [u64; 9] = [
  0,
  0xff << 56,
  0xffff << 48,
  0xff_ffff << 40,
  0xffff_ffff << 32,
  0xff_ffff_ffff << 24,
  0xffff_ffff_ffff << 16,
  0xff_ffff_ffff_ffff << 8,
  0xffff_ffff_ffff_ffff,
]

// Returns eight bytes of a key, with zeros for those past its end.
inline fn word_at(text: [u8], place: Place, depth: Size) -> u64 {
  claim result == word_of(key_of(text, place), depth)

  start = min(Int(place.start) + depth, Int(place.end))
  size = min(Int(place.end) - start, 8)
  loaded = text.load_be64(start)
  proof first_byte_is_highest(text, start)
  proof leading_bytes_are_kept(loaded, size)
  prove every k in 0..8 {
    padded(key_of(text, place), depth + k) == if k < size { text[start + k] } else { 0 }
  }

  proof same_bytes_same_word(loaded & leading_bytes[size], word_of(key_of(text, place), depth))
  loaded & leading_bytes[size]
}

// Returns whether any of the keys are equal. The order rests on the insertion sort alone, but
// that's only quick because `arrange` has left it little to do.
fn sort_naturally<T: Keyed>(text: [u8], items: [T], edit indexes: [u64]) -> Bool {
  proved require every index in indexes { index < items.size }
  claim is_permutation(indexes, old indexes)
  claim is_in_order(:natural, text, items, indexes)
  claim result == has_repeat(text, items, indexes)

  arrange(text, items, edit indexes, Progress { shared: 0, depth: 0 }, 0)
  sort_by_insertion(:natural, text, items, edit indexes, 1)
  has_equal_neighbors(text, items, indexes)
}

// Some keys all start with the same `shared` bytes, which are whole pieces, and the codes of what
// follows agree up to `depth`.
data Progress { shared: Size, depth: Size }

// Puts the items in natural order, apart from groups of up to `max_compared` neighbors. It works as
// `sort_from` does, but packs the keys' codes (see natural.stet).
fn arrange<T: Keyed>(text: [u8], items: [T], edit indexes: [u64], known: Progress, round: Int) {
  proved require every index in indexes { index < items.size }
  claim is_permutation(indexes, old indexes)

  if indexes.size <= max_compared { return }
  if round == max_rounds {
    _ = sort_by_comparing(:natural, text, items, edit indexes)
    return
  }

  mask = index_mask(items.size)
  from = known.past_shared_pieces(text, items, indexes)
  if not pack_codes(text, items, edit indexes, from, mask) {
    // The keys differ in nothing but leading zeros, so their bytes decide.
    unpack(edit indexes, mask)
    prove indexes == old indexes
    _ = sort_from(text, items, edit indexes, 0, round)
    return
  }

  prove unpacked(indexes, mask) == old indexes
  numbers.sort_u64s(edit indexes)
  spec packed = indexes
  spec order = unpacked(packed, mask)
  prove is_permutation(order, old indexes)
  tied = Progress { ..from, depth: from.depth + mask.leading_zeros() / 8 }
  var start = 0
  while start < indexes.size {
    invariant 0 <= start <= indexes.size and indexes[start..] == packed[start..]
    invariant is_permutation(indexes[..start], order[..start])

    spec done = indexes[..start]
    end = unpack_tie(edit indexes, start, mask)
    prove indexes[start..end] == order[start..end]
    if end - start > 1 {
      arrange(text, items, edit indexes[start..end], tied, round + 1)
    }

    prove is_permutation(indexes[start..end], order[start..end])
    prove indexes[..end] == done + indexes[start..end]
      and order[..end] == order[..start] + order[start..end]

    start = end
  }
}

// A code has to be worked out from the start of a piece, so this finds the latest one that will do.
fn Progress.past_shared_pieces<T: Keyed>(self, text: [u8], items: [T], indexes: [u64]) -> Progress {
  var common = key_from(text, items[Size(indexes[0])].place(), @shared)
  for index in indexes[1..] {
    common = common.common_prefix(key_from(text, items[Size(index)].place(), @shared))
    if common.is_empty() { break }
  }

  more = natural.whole_pieces(common)
  if more == 0 { self } else { Progress { shared: @shared + more, depth: 0 } }
}

// Puts bytes of each key's code above its index. Returns false if all of the codes have run out.
fn pack_codes<T: Keyed>(
  text: [u8],
  items: [T],
  edit indexes: [u64],
  from: Progress,
  mask: u64,
) -> Bool {
  proved require is_mask(mask) and every index in indexes { index <= mask }
  claim every k in 0..indexes.size { indexes[k] & mask == (old indexes)[k] }

  var all_words: u64 = 0
  for edit packed in indexes {
    word = natural.code_word(key_from(text, items[Size(packed)].place(), from.shared), from.depth)
    all_words |= word
    packed |= word & ~mask
  }

  all_words != 0
}

inline fn key_from(text: [u8], place: Place, offset: Size) -> [u8] {
  text[place.start + offset..place.end]
}

// A Shell sort, which needs no memory. Returns whether any of the keys are equal.
fn sort_by_comparing<T: Keyed>(
  collation: Collation,
  text: [u8],
  items: [T],
  edit indexes: [u64],
) -> Bool {
  claim is_permutation(indexes, old indexes)
  claim is_in_order(collation, text, items, indexes)
  claim result == has_repeat(text, items, indexes)

  // A section's duplicates are in order to begin with.
  var gap = if indexes.size <= max_compared or seems_sorted(collation, text, items, indexes) {
    1
  } else {
    indexes.size
  }

  loop {
    gap = (gap * 3 / 8) | 1
    sort_by_insertion(collation, text, items, edit indexes, gap)
    if gap == 1 { return has_equal_neighbors(text, items, indexes) }
  }
}

fn seems_sorted<T: Keyed>(collation: Collation, text: [u8], items: [T], indexes: [u64]) -> Bool {
  every at in 1..indexes.size {
    not is_item_before(collation, text, items, indexes[at], indexes[at - 1])
  }
}

// Sorts the items that are `gap` apart.
inline fn sort_by_insertion<T: Keyed>(
  collation: Collation,
  text: [u8],
  items: [T],
  edit indexes: [u64],
  gap: Size,
) {
  require gap > 0
  claim is_permutation(indexes, old indexes)
  claim if gap == 1 { is_in_order(collation, text, items, indexes) }

  for next in gap..indexes.size {
    invariant if gap == 1 {
      every k in 1..min(next, indexes.size) {
        may_follow(collation, text, items, indexes[k], indexes[k - 1])
      }
    }

    var at = next
    while at >= gap and is_item_before(collation, text, items, indexes[at], indexes[at - gap]) {
      invariant is_permutation(indexes, old indexes) and 0 <= at <= next
      invariant if gap == 1 {
        every k in 1..next + 1 {
          k == at or may_follow(collation, text, items, indexes[k], indexes[k - 1])
        }
      }

      invariant if gap == 1 and 0 < at < next {
        may_follow(collation, text, items, indexes[at + 1], indexes[at - 1])
      }

      indexes.swap(at - gap, at)
      at -= gap
    }
  }
}

inline fn has_equal_neighbors<T: Keyed>(text: [u8], items: [T], indexes: [u64]) -> Bool {
  claim result == has_repeat(text, items, indexes)

  for at in 1..indexes.size {
    (a, b) = (items[Size(indexes[at - 1])].place(), items[Size(indexes[at])].place())
    if text[a.start..a.end] == text[b.start..b.end] { return true }
  }

  false
}

spec fn may_follow<T: Keyed>(
  collation: Collation,
  text: [u8],
  items: [T],
  later: Int,
  earlier: Int,
) -> Bool {
  not precedes(collation, text, place_at(items, later), place_at(items, earlier))
}

inline fn is_item_before<T: Keyed>(
  collation: Collation,
  text: [u8],
  items: [T],
  a: u64,
  b: u64,
) -> Bool {
  claim result == not may_follow(collation, text, items, a, b)

  is_before(collation, text, items[Size(a)].place(), items[Size(b)].place())
}
