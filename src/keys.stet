// Sorts items by keys that are in one text. A few bytes of each key are packed into a number along
// with the item's index, and those numbers are sorted. Only items that tie are looked at again.
import sorted
import sorted/numbers

// The text needs this many bytes after any key.
pub const padding = 8

// Where a key is in the text. Items with equal keys are sorted by their lines.
pub data Place { start: u32, end: u32, line: Int }

pub trait Keyed { place(self) -> Place }

// It's quicker to compare a few keys than to pack them.
const max_compared = 3

// Keys that keep on tying are compared too, which limits the recursion.
const max_rounds = 8

// The result of a sort, which keeps its memory for the next one.
pub type Ranking { indexes: List<u64> = [], pub readonly has_duplicates: Bool = false }

pub fn Ranking.new(capacity: Size) -> Ranking {
  var ranking = Ranking {}
  ranking.indexes.reserve_exact(capacity)
  ranking
}

// Returns the index of the item that has this rank, counting from 0.
pub inline fn Ranking.index(self, rank: Size) -> Size { Size(@indexes[rank]) }

pub fn Ranking.sort<T: Keyed>(edit self, text: [u8], items: [T]) {
  @indexes.grow_to(items.size, 0)
  edit indexes = @indexes[..items.size]
  for at in 0..indexes.size { indexes[at] = u64(at) }
  @has_duplicates = sort_from(text, items, edit indexes, 0, 0)
}

pub inline fn is_before(text: [u8], a: Place, b: Place) -> Bool {
  (text[a.start..a.end], a.line) < (text[b.start..b.end], b.line)
}

// Sorts the indexes of items whose keys agree up to `depth`, once short ones are padded with zeros.
// Returns whether any of the keys are equal.
fn sort_from<T: Keyed>(
  text: [u8],
  items: [T],
  edit indexes: [u64],
  depth: Size,
  round: Int,
) -> Bool {
  if indexes.size <= max_compared or round == max_rounds {
    return sort_by_comparing(text, items, edit indexes)
  }

  index_bits = u32(items.size - 1).bit_width()
  index_mask = (u64(1) << index_bits) - 1
  packed_from = pack(text, items, edit indexes, depth, index_mask) else {
    for edit packed in indexes { packed &= index_mask }
    return sort_by_comparing(text, items, edit indexes)
  }

  numbers.sort_u64s(edit indexes)
  tied_depth = packed_from + (64 - index_bits) / 8
  var has_duplicates = false, start = 0
  while start < indexes.size {
    first = indexes[start]
    indexes[start] = first & index_mask
    var end = start + 1
    while end < indexes.size and (indexes[end] ^ first) <= index_mask {
      indexes[end] &= index_mask
      end += 1
    }

    if end - start > 1 and sort_from(text, items, edit indexes[start..end], tied_depth, round + 1) {
      has_duplicates = true
    }

    start = end
  }

  has_duplicates
}

// Puts bytes of each key above its index. It skips those that all of the keys share, and returns
// the depth that it got to, or none if the keys ran out first.
fn pack<T: Keyed>(text: [u8], items: [T], edit indexes: [u64], depth: Size, mask: u64) -> Size? {
  var at = depth
  loop {
    first = word_at(text, items[Size(indexes[0] & mask)].place(), at)
    var differences: u64 = 0, longest: u32 = 0
    for edit packed in indexes {
      index = packed & mask
      place = items[Size(index)].place()
      word = word_at(text, place, at)
      differences |= word ^ first
      longest = max(longest, place.end - place.start)
      packed = (word & ~mask) | index
    }

    if differences == 0 and longest <= at + 8 { return none }

    // Another pass is only worth it if it gains a few bytes, and the keys have more to give.
    shared = differences.leading_zeros() / 8
    if shared < 3 or longest <= at + (mask.leading_zeros() / 8) { return at }
    at += shared
  }
}

const leading_bytes: [u64; 9] = [
  0,
  0xff << 56,
  0xffff << 48,
  0xff_ffff << 40,
  0xffff_ffff << 32,
  0xff_ffff_ffff << 24,
  0xffff_ffff_ffff << 16,
  0xff_ffff_ffff_ffff << 8,
  0xffff_ffff_ffff_ffff,
]

// Returns eight bytes of a key, with zeros for those past its end.
inline fn word_at(text: [u8], place: Place, depth: Size) -> u64 {
  start = min(Int(place.start) + depth, Int(place.end))
  text.load_be64(start) & leading_bytes[min(Int(place.end) - start, 8)]
}

fn sort_by_comparing<T: Keyed>(text: [u8], items: [T], edit indexes: [u64]) -> Bool {
  sorted.sort_unstable(edit indexes, (a, b) => {
    is_before(text, items[Size(a)].place(), items[Size(b)].place())
  })

  for at in 1..indexes.size {
    (a, b) = (items[Size(indexes[at - 1])].place(), items[Size(indexes[at])].place())
    if text[a.start..a.end] == text[b.start..b.end] { return true }
  }

  false
}
