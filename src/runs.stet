// Sorts the children of a section that doesn't fit in memory. They're written out in sorted runs,
// which are merged when the section closes.
//
// A run is a series of records. Each has its piece (see blocks.stet), its line, its key's size and
// its key. The children's text is elsewhere, so a merge doesn't move it.
import bytes { Bytes }
import ./blocks { Piece, piece_size }
import ./keys { Place }
import ./spill { Extent, Pile, Reader, Spill }

// A child of the section. No two have the same line, so the order of the runs doesn't matter.
pub data Record { key: [u8], line: Int, piece: Piece }

// `longest` is the size of the longest record, which a merge's buffers have to hold.
pub type Runs { pile: Pile<Extent> = Pile.new(), longest: Size = 0 }

pub Runs is Bytes

// How much memory a merge's buffers may take, and the sizes that suit one of them.
pub data MergeLimits { memory: Size, min_buffer: Size, max_buffer: Size }

pub fn Runs.new() -> Runs { Runs {} }

pub const head_size = piece_size + 12

// Adds a record to the run that's being written, and returns its size. The caller supplies them in
// order. The key is in `text`, which has to go on for 64 bytes after its start.
pub inline fn add_record(edit spill: Spill, text: [u8], key: Place, piece: Piece) -> Size {
  edit head = spill.spare()
  piece.store(edit head)
  head.store_le64(piece_size, u64(key.line))
  head.store_le32(piece_size + 8, key.end - key.start)
  spill.keep(head_size)
  spill.add_range<64>(text, key.start, key.end)
  head_size + key.end - key.start
}

// Adds a record whose key is by itself.
pub fn add_lone_record(edit spill: Spill, record: Record) -> Size {
  key = Place { start: 0, end: u32(record.key.size), line: record.line }
  add_record(edit spill, concat([record.key, [0; 64]]), key, record.piece)
}

pub fn Runs.add(edit self, edit spill: Spill, run: Extent, longest: Size) {
  if run.size() > 0 { @pile.push(edit spill, run) }
  @longest = max(@longest, longest)
}

// Merges runs into longer ones, until they're few enough to be read side by side.
pub fn Runs.start_merge(self, edit spill: Spill, limits: MergeLimits) -> Merge {
  smallest_buffer = max(@longest, limits.min_buffer)
  width = limits.memory / (smallest_buffer + cursor_overhead)
  if width < 2 {
    panic("the budget leaves room for two of the longest records")
  }

  var waiting = copy @pile, merged = Runs.new()
  while waiting.size + merged.pile.size > width {
    if waiting.size < 2 {
      while waiting.pop(spill) is some(run) { merged.pile.push(edit spill, run) }
      swap(edit waiting, edit merged.pile)
    }

    // The last of these merges takes no more runs than it has to.
    count = min(min(waiting.size, width), waiting.size + merged.pile.size - width + 1)
    var merge = Merge.new(spill, pop_runs(edit waiting, spill, count), smallest_buffer, limits)
    start = spill.end()
    merge.each_record(edit spill, (edit file, record) => { _ = add_lone_record(edit file, record) })
    merged.add(edit spill, spill.since(start), @longest)
  }

  var last = pop_runs(edit waiting, spill, waiting.size)
  last.append(pop_runs(edit merged.pile, spill, merged.pile.size))
  Merge.new(spill, last, smallest_buffer, limits)
}

fn pop_runs(edit pile: Pile<Extent>, spill: Spill, count: Int) -> List<Extent> {
  List.filled_by(count, _ => pile.pop(spill) else panic("the pile has that many"))
}

// What a merge needs for each run, beside its buffer.
pub const cursor_overhead = 256

// A place in a run. The current record's key is what the reader passed last.
type Cursor {
  reader: Reader,
  line: Int = 0,
  piece: Piece = :text(Extent { start: 0, end: 0 }),
  key_size: Size = 0,
}

fn Cursor.key(self) -> [u8] { @reader.last(@key_size) }

fn Cursor.is_before(self, other: Cursor) -> Bool { (@key(), @line) < (other.key(), other.line) }

fn Cursor.record(self) -> Record { Record { key: @key(), line: @line, piece: @piece } }

// Returns false at the end of the run.
fn Cursor.advance(edit self, spill: Spill) -> Bool {
  if @reader.is_finished() { return false }
  @reader.advance(spill, head_size)
  head = @reader.last(head_size)
  @piece = Piece.load(head)
  @line = Int(head.load_le64(piece_size))
  @key_size = head.load_le32(piece_size + 8)
  @reader.advance(spill, @key_size)
  true
}

// Adds one run's pieces to a block in the input's order, for an ordered section.
pub fn add_pieces_by_line(edit spill: Spill, run: Extent, limits: MergeLimits) {
  var cursor = Cursor { reader: Reader.new(run, min(run.size(), limits.max_buffer)) }
  var pieces = List<(Int, Piece)>()
  while cursor.advance(spill) { pieces.push((cursor.line, cursor.piece)) }
  pieces.sort_by_int(piece => piece.0)
  for (_, piece) in pieces { blocks.add_piece(edit spill, piece) }
}

// Runs that are being read side by side.
pub type Merge { cursors: List<Cursor> }

fn Merge.new(spill: Spill, runs: [Extent], smallest_buffer: Size, limits: MergeLimits) -> Merge {
  var cursors = List<Cursor>()
  for run in runs {
    share = min(limits.memory / runs.size - cursor_overhead, limits.max_buffer)
    buffer_size = min(max(share, smallest_buffer), run.size())
    var cursor = Cursor { reader: Reader.new(run, buffer_size) }
    if cursor.advance(spill) { cursors.push(cursor) }
  }

  Merge { cursors }
}

// Gives the records in the order of their keys, and then of their lines.
pub fn Merge.each_record<E>(edit self, edit spill: Spill, handle: fn(edit Spill, Record) fails E) {
  var heap = Heap.of(List.filled_by(@cursors.size, i => @head(i)), (a, b) => @comes_first(a, b))
  while heap.peek() is some(head) {
    first = copy head.cursor
    handle(edit spill, @cursors[first].record())
    if @cursors[first].advance(spill) {
      heap.replace_first(@head(first), (a, b) => @comes_first(a, b))
    } else {
      heap.pop((a, b) => @comes_first(a, b))
    }
  }
}

// A cursor, with the first 16 bytes of its key, which settle most comparisons. A short key is
// padded with zeros, so it can tie with a longer one here, but never pass it.
data Head { high: u64, low: u64, cursor: Int }

fn Merge.head(self, cursor: Int) -> Head {
  key = @cursors[cursor].key()
  high = key.load_le64_padded().swap_bytes()
  low = key[min(key.size, 8)..].load_le64_padded().swap_bytes()
  Head { high, low, cursor }
}

inline fn Merge.comes_first(self, a: Head, b: Head) -> Bool {
  if (a.high != b.high) | (a.low != b.low) {
    return (a.high < b.high) | ((a.high == b.high) & (a.low < b.low))
  }

  @cursors[a.cursor].is_before(@cursors[b.cursor])
}
