// Sorts the children of a section that doesn't fit in memory. They're written out in sorted runs,
// which are merged when the section closes.
//
// A run is a series of records. Each has its line, its key's size, a piece (see blocks.stet) and
// its key.
import bytes { Bytes }
import ./blocks { Piece, PieceStart }
import ./spill { Extent, Pile, Reader, Spill }

// A child of the section. No two have the same line, so the order of the runs doesn't matter.
pub data Record { key: [u8], line: Int, piece: Piece }

// `longest` is the most bytes of key and text in one record, which a merge's buffers have to hold.
pub type Runs { pile: Pile<Extent> = Pile.new(), longest: Size = 0 }

pub Runs is Bytes

// How much memory a merge's buffers may take, and the sizes that suit one of them.
pub data MergeLimits { memory: Size, min_buffer: Size, max_buffer: Size }

pub fn Runs.new() -> Runs { Runs {} }

// Adds a record to the run that's being written. Its caller supplies them in order.
pub fn Runs.add_record(edit self, edit spill: Spill, record: Record) {
  spill.add_number(record.line)
  spill.add_number(record.key.size)
  blocks.add_piece(edit spill, record.piece)
  spill.add(record.key)
  text_size = if record.piece is :text(text) { text.size } else { 0 }
  @longest = max(@longest, text_size + record.key.size)
}

// `start` was the spill file's size before the run's first record. Nothing else may have come
// since.
pub fn Runs.end_run(edit self, edit spill: Spill, start: Int) {
  run = spill.since(start)
  if run.size() > 0 { @pile.push(edit spill, run) }
}

// Merges runs into longer ones, until they're few enough to be read side by side.
pub fn Runs.start_merge(self, edit spill: Spill, limits: MergeLimits) -> Merge {
  smallest_buffer = max(@longest, limits.min_buffer)
  width = limits.memory / (smallest_buffer + cursor_overhead)
  if width < 2 {
    panic("the budget leaves room for two of the longest records")
  }

  var waiting = copy @pile, merged = Runs.new()
  while waiting.size + merged.pile.size > width {
    if waiting.size < 2 {
      while waiting.pop(spill) is some(run) { merged.pile.push(edit spill, run) }
      swap(edit waiting, edit merged.pile)
    }

    // The last of these merges takes no more runs than it has to.
    count = min(min(waiting.size, width), waiting.size + merged.pile.size - width + 1)
    var merge = Merge.new(spill, pop_runs(edit waiting, spill, count), smallest_buffer, limits)
    start = spill.size()
    merge.each_record(edit spill, (edit file, record) => merged.add_record(edit file, record))
    merged.end_run(edit spill, start)
  }

  var last = pop_runs(edit waiting, spill, waiting.size)
  last.append(pop_runs(edit merged.pile, spill, merged.pile.size))
  Merge.new(spill, last, smallest_buffer, limits)
}

fn pop_runs(edit pile: Pile<Extent>, spill: Spill, count: Int) -> List<Extent> {
  List.filled_by(count, _ => pile.pop(spill) else panic("the pile has that many"))
}

// What a merge needs for each run, beside its buffer.
pub const cursor_overhead = 256

// A place in a run. The current record's text and key are at the start of the reader's buffer.
type Cursor {
  reader: Reader,
  line: Int = 0,
  piece: PieceStart = :text(0),
  key_start: Size = 0,
  key_end: Size = 0,
}

fn Cursor.key(self) -> [u8] { @reader.buffered()[@key_start..@key_end] }

fn Cursor.is_before(self, other: Cursor) -> Bool { (@key(), @line) < (other.key(), other.line) }

fn Cursor.record(self) -> Record {
  piece: Piece = match @piece {
    :text(size) => :text(@reader.buffered()[..size])
    :reference(block) => :reference(block)
  }

  Record { key: @key(), line: @line, piece }
}

// Returns false at the end of the run.
fn Cursor.advance(edit self, spill: Spill) -> Bool {
  @reader.skip(@key_end)
  if @reader.is_finished() { return false }
  @line = @reader.read_number(spill)
  key_size = @reader.read_number(spill)
  @piece = blocks.read_piece_start(edit @reader, spill)
  @key_start = if @piece is :text(size) { size } else { 0 }
  @key_end = @key_start + key_size
  @reader.fill(spill, @key_end)
  true
}

// Runs that are being read side by side.
pub type Merge { cursors: List<Cursor> }

fn Merge.new(spill: Spill, runs: [Extent], smallest_buffer: Size, limits: MergeLimits) -> Merge {
  var cursors = List<Cursor>()
  for run in runs {
    share = min(limits.memory / runs.size - cursor_overhead, limits.max_buffer)
    buffer_size = min(max(share, smallest_buffer), run.size())
    var cursor = Cursor { reader: Reader.new(run, buffer_size) }
    if cursor.advance(spill) { cursors.push(cursor) }
  }

  Merge { cursors }
}

// Gives the records in the order of their keys, and then of their lines.
pub fn Merge.each_record<E>(edit self, edit spill: Spill, handle: fn(edit Spill, Record) fails E) {
  var heap = Heap.of(List.filled_by(@cursors.size, i => @head(i)), (a, b) => @comes_first(a, b))
  while heap.peek() is some(head) {
    first = copy head.cursor
    handle(edit spill, @cursors[first].record())
    if @cursors[first].advance(spill) {
      heap.replace_first(@head(first), (a, b) => @comes_first(a, b))
    } else {
      heap.pop((a, b) => @comes_first(a, b))
    }
  }
}

// A cursor, with the first 16 bytes of its key, which settle most comparisons. A short key is
// padded with zeros, so it can tie with a longer one here, but never pass it.
data Head { high: u64, low: u64, cursor: Int }

fn Merge.head(self, cursor: Int) -> Head {
  key = @cursors[cursor].key()
  high = key.load_le64_padded().swap_bytes()
  low = key[min(key.size, 8)..].load_le64_padded().swap_bytes()
  Head { high, low, cursor }
}

inline fn Merge.comes_first(self, a: Head, b: Head) -> Bool {
  if (a.high != b.high) | (a.low != b.low) {
    return (a.high < b.high) | ((a.high == b.high) & (a.low < b.low))
  }

  @cursors[a.cursor].is_before(@cursors[b.cursor])
}
