import random
import runtime
import sim
import tasks
import ./model

data Item { at: Place }

Item is Keyed {
  fn place(self) -> Place { @at }
}

// Compares with std's sort. Lines are shuffled, so that an index can't stand in for one.
fn check_sort(keys: [List<u8>], edit rng: random.Rng, collation: Collation = :bytewise) {
  var text = List<u8>(), places = List<Place>(), lines = List.filled_by(keys.size, at => at)
  rng.shuffle(edit lines)
  for at, key in keys {
    places.push(Place { start: u32(text.size), end: u32(text.size + key.size), line: lines[at] })
    text.extend(key)
  }

  text.grow_by(sort_padding, 0xff)
  width = keys.map(key => key.size).max() else 0
  ranks = keys.map(key => model.rank(key, is_natural: collation is :natural, width: width))
  expected = List.filled_by(keys.size, at => at).sorted_by(at => (ranks[at], lines[at]))
  items = places.map(at => Item { at })
  var ranking = Ranking.new(0, collation)
  ranking.sort(text, items)
  expect List.filled_by(keys.size, rank => ranking.index(rank)) == expected
  expect ranking.has_duplicates == (Set.of(keys).size < keys.size)
  if collation is :natural { check_arranged(text, items, expected) }
}

// The last pass of a natural sort would hide a slip in `arrange`, and only be slow.
fn check_arranged(text: [u8], items: [Item], expected: [Int]) {
  var indexes = List.filled_by(items.size, at => u64(at))
  arrange(text, items, edit indexes, Progress { shared: 0, depth: 0 }, 0)
  for rank, index in indexes {
    expect expected[max(rank + 1 - max_compared, 0)..min(rank + max_compared, items.size)].has(
      Int(index)
    )
  }
}

test "keys are sorted by their bytes, and then by their lines" (seed: Int) {
  var rng = random.new(seed)
  parts: [[u8]; 7] = ["item.quest.", "abcdefg", "a", "b", [0], [0, 0, 0, 0, 0, 0, 0, 0], [0xff]]
  start = "k".repeat(rng.below(20))
  (kinds, max_parts) = (1 + rng.below(7), 1 + rng.below(12))
  keys = List.filled_by(rng.below([8, 70, 600][rng.below(3)]), _ => {
    var key = copy start.bytes
    for _ in 0..rng.below(max_parts) { key.extend(parts[6 - rng.below(kinds)]) }
    key
  })

  check_sort(keys, edit rng)
}

test "in natural order, keys are sorted by their numbers, and then by their lines" (seed: Int) {
  var rng = random.new(seed)
  start = ["", "item.quest.", "act007.scene1"][rng.below(3)]
  keys = List.filled_by(rng.below([8, 70, 600][rng.below(3)]), _ => {
    concat([start, model.numbered_key(edit rng)])
  })

  check_sort(keys, edit rng, :natural)
}

test "keys may go on tying for any number of rounds" {
  var rng = random.new(1)
  keys = List.filled_by(300, size => concat(["k".repeat(size), "a"]))
  check_sort(keys, edit rng)
  check_sort(keys + keys[290..291].list(), edit rng)
  check_sort(keys, edit rng, :natural)
}

test "numbers may share any number of digits, or differ only in their zeros" {
  var rng = random.new(1)
  start = "n" + "7".repeat(each(0, 6, 7, 100, 254, 400))
  check_sort(List.filled_by(120, n => concat(["{start}{n}"])), edit rng, :natural)
  spellings = List.filled_by(120, n => {
    concat(["{"0".repeat(n % 7)}1{start}.{"0".repeat(n % 3)}{n % 4 * 5}"])
  })

  check_sort(spellings, edit rng, :natural)
}

// Returns the file where the sort of these keys panics, if it does.
fn file_of_panic(text_size: Size, places: List<Place>) -> Text? {
  sim.allow_panics(1)
  tasks.isolated(() => {
    var ranking = Ranking.new(0, :bytewise)
    ranking.sort(List.filled(text_size, u8('k')), places.map(at => Item { at }))
  }) catch _ {
    return runtime.last_stop()?.file
  }

  none
}

test "a text that stops at its last key is caught at the call" {
  places = List.filled_by(4, at => Place { start: u32(at), end: u32(at + 1), line: at })
  expect file_of_panic(4, places) == "src/keys.tests"
}

test "a call is caught exactly when a key or its padding is outside the text" {
  (start, end, text_size) = (each(0..4), each(0..4), each(0..14))
  var places = List.filled_by(each(0, 1, 5), line => Place { start: 0, end: 0, line })
  places.insert(places.size / 2, Place { start: u32(start), end: u32(end), line: 9 })
  if start <= end and end + 8 <= text_size {
    expect file_of_panic(text_size, places) is none
  } else {
    expect file_of_panic(text_size, places) == "src/keys.tests"
  }
}
