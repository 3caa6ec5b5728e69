// What the reader of some input has to say about the sections that it couldn't finish in memory.
// The extents are in the temporary files.
import ./runs { Run }
import ./spill { Extent, Reader, Spill }
import ./syntax { Order }

pub type Event =
  | opened(key: [u8], line: Int, order: Order, top: Extent)  // with its comments and opening line
  | run(run: Run, longest: Size)                             // children of the innermost section
  | closed(line: Int, order: Order, bottom: Extent)          // with its last comments and bracket
  | ended(bottom: Extent)                                    // the file's last comments
  | duplicate(key: [u8], line: Int, first_line: Int)         // in a section that was finished

// In a log, an event is seven numbers and then its key.
const head_size = 7 * 8

type Tag = opened | run | closed | ended | duplicate

data Head {
  tag: Tag,
  line: Int = 0,
  number: Int = 0,
  order: Order = :sorted,
  extent: Extent = Extent { start: 0, end: 0 },
}

pub fn Event.add_to(self, edit log: Spill) {
  (head, key): (Head, [u8]) = match self {
    :opened(key, line, order, top) => (Head { tag: :opened, line, order, extent: top }, key)
    :run(run, longest) =>
      (Head { tag: :run, line: run.lines_above, number: longest, extent: run.records }, "")
    :closed(line, order, bottom) => (Head { tag: :closed, line, order, extent: bottom }, "")
    :ended(bottom) => (Head { tag: :ended, extent: bottom }, "")
    :duplicate(key, line, first_line) => (Head { tag: :duplicate, line, number: first_line }, key)
  }

  numbers = [
    Int(head.tag),
    head.line,
    head.number,
    Int(head.order),
    head.extent.start,
    head.extent.end,
    key.size,
  ]
  for at, number in numbers { log.spare().store_le64(8 * at, u64(number)) }
  log.keep(head_size)
  log.add(key)
}

// Reads a log back, once it has been flushed. `lines_above` is added to each line number.
pub fn replay<E>(
  log: Extent,
  lines_above: Int,
  edit index: Spill,
  handle: fn(edit Spill, Event) fails E,
) {
  var reader = Reader.new(log, min(log.size(), 16 * 1024)), numbers = [0; 7]
  while not reader.is_finished() {
    reader.advance(index, head_size)
    for at in 0..7 { numbers[at] = Int(reader.last(head_size).load_le64(8 * at)) }
    [tag, logged_line, number, order_index, start, end, key_size] = numbers
    (line, order, extent) =
      (lines_above + logged_line, Order.all[order_index], Extent { start, end })
    reader.advance(index, key_size)
    handle(edit index, match Tag.all[tag] {
      :opened => :opened(reader.last(key_size), line, order, extent)
      :run => :run(Run { records: extent, lines_above: line }, number)
      :closed => :closed(line, order, extent)
      :ended => :ended(extent)
      :duplicate => :duplicate(reader.last(key_size), line, lines_above + number)
    })
  }
}
