// Pairs the children of two ordered sections, which aren't in key order and may be of any width.
// Each side's keys are sorted, the two are joined, and the result is sorted into the report's
// order.
import ./outline { Outline }
import ./record_sorter { RecordLimits, RecordSorter }
import ./records { Record }
import ./runs { RunReader }
import ./spill { Extent, Spill }

pub data Outlines { older: Outline, newer: Outline }

// Some children that are side by side in each outline. Either side may have `nothing`.
pub data Sides { older: Extent, newer: Extent }

// Every child's address is higher than this.
pub const nothing = Extent { start: 0, end: 0 }

// Whether each child is paired with the one in the same place, as in most sections.
pub fn Outlines.are_in_step(edit self, children: Sides) -> Bool {
  var rest = children
  while @older.first(rest.older) is some(older) {
    newer = @newer.first(rest.newer) else return false
    if older.kind != newer.kind or @older.bytes(older.key) != @newer.bytes(newer.key) {
      return false
    }

    (rest.older.start, rest.newer.start) = (older.whole.end, newer.whole.end)
  }

  rest.newer.size() == 0
}

pub type Pairer { sorter: RecordSorter, spill: Spill }

pub fn Pairer.new(take spill: Spill, limits: RecordLimits) -> Pairer {
  require limits.text >= order_key_size

  Pairer { sorter: RecordSorter.new(limits), spill }
}

// Passes on each pair, and each child that has no partner, and returns whether the pairs are in
// another sequence. They come from the report's last to its first, to suit a stack.
pub fn Pairer.pair<E>(
  edit self,
  edit outlines: Outlines,
  children: Sides,
  found: fn(Sides) fails E,
) -> Bool {
  @spill.truncate(0)
  older = @sort_by_key(edit outlines.older, children.older)
  newer = @sort_by_key(edit outlines.newer, children.newer)
  @join(older, newer)

  var ordered = @sorter.finish(edit @spill), is_reordered = false, later = Int.max_value()
  while ordered.record() is some(record) {
    sides = Sides.from_order_key(record.key)
    if sides.older != nothing and sides.newer != nothing {
      if sides.older.start > later { is_reordered = true }
      later = sides.older.start
    }

    found(sides)
    ordered.advance(@spill)
  }

  is_reordered
}

// In place of a line, a record has four times its child's position, plus its kind.
fn Pairer.sort_by_key(edit self, edit outline: Outline, children: Extent) -> RunReader {
  var rest = children, position = 0
  while outline.first(rest) is some(child) {
    (key, line) = (outline.bytes(child.key), 4 * position + Int(child.kind))
    @sorter.add(edit @spill, Record { key, line, piece: :text(child.whole) })
    (rest.start, position) = (child.whole.end, position + 1)
  }

  @sorter.finish(edit @spill)
}

fn is_same_kind(a: Record, b: Record) -> Bool { a.line % 4 == b.line % 4 }

fn child_of(record: Record) -> Extent {
  :text(child) = record.piece else panic("`sort_by_key` wrote this")
  child
}

// Repeats of a key are in their own order on each side, so the first meets the first.
fn Pairer.join(edit self, take older: RunReader, take newer: RunReader) {
  while older.record() is some(was) and newer.record() is some(now) {
    if was.key < now.key {
      @add_removed(edit older)
    } else if was.key != now.key {
      @add_added(edit newer)
    } else if is_same_kind(was, now) {
      @add(Sides { older: child_of(was), newer: child_of(now) })
      older.advance(@spill)
      newer.advance(@spill)
    } else {
      @add_removed(edit older)
      @add_added(edit newer)
    }
  }

  while older.record() is not none { @add_removed(edit older) }
  while newer.record() is not none { @add_added(edit newer) }
}

fn Pairer.add_removed(edit self, edit older: RunReader) {
  @add(Sides { older: @take_child(edit older), newer: nothing })
}

fn Pairer.add_added(edit self, edit newer: RunReader) {
  @add(Sides { older: nothing, newer: @take_child(edit newer) })
}

fn Pairer.take_child(self, edit run: RunReader) -> Extent {
  child = child_of(run.record() else panic("the run has more"))
  run.advance(@spill)
  child
}

fn Pairer.add(edit self, sides: Sides) {
  @sorter.add(edit @spill, Record { key: sides.order_key(), line: 0, piece: :text(nothing) })
}

pub const order_key_size = 4 * 8

// The report goes by the newer child's address, and then by the older one's. That puts the removed
// children first. The bits are flipped to reverse it.
fn Sides.order_key(self) -> [u8; order_key_size] {
  var key = [u8(0); order_key_size]
  for at, address in [@newer.start, @older.start, @newer.end, @older.end] {
    key.store_be64(8 * at, ~u64(address))
  }

  key
}

fn Sides.from_order_key(key: [u8]) -> Sides {
  Sides {
    older: Extent { start: address_in(key, 1), end: address_in(key, 3) },
    newer: Extent { start: address_in(key, 0), end: address_in(key, 2) },
  }
}

fn address_in(key: [u8], at: Size) -> Int { Int(~key.load_be64(8 * at)) }
