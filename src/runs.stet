// The children of a section that doesn't fit in memory are written out in runs, each of which is a
// series of records in sorted order. merge.stet puts them together.
import bytes { Bytes }
import ./blocks { Piece }
import ./records { Record, head_size }
import ./spill { Extent, Pile, Reader, Spill }

// Its records' lines count from `lines_above`, since a stripe's worker doesn't know where it is.
pub data Run { records: Extent, lines_above: Int = 0 }

pub Run is Bytes

// `longest` is the size of the longest record, which a merge's buffers have to hold.
pub type Runs { pub readonly pile: Pile<Run> = Pile.new(), pub readonly longest: Size = 0 }

pub Runs is Bytes

pub fn Runs.new() -> Runs { Runs {} }

pub fn Runs.add(edit self, edit spill: Spill, run: Run, longest: Size) {
  if run.records.size() > 0 { @pile.push(edit spill, run) }
  @longest = max(@longest, longest)
}

// Reads one run, a record at a time.
pub type RunReader { reader: Reader, head: (Piece, Int, Size)? = none }

pub fn RunReader.new(spill: Spill, run: Extent, buffer_size: Size) -> RunReader {
  var opened = RunReader { reader: Reader.new(run, min(run.size(), buffer_size)) }
  opened.advance(spill)
  opened
}

// Returns none after the last.
pub inline fn RunReader.record(self) -> Record? {
  (piece, line, key_size) = try @head
  Record { key: @reader.last(key_size), line, piece }
}

pub fn RunReader.advance(edit self, spill: Spill) {
  @head = if @reader.is_finished() { none } else { pass_record(edit @reader, spill) }
}

// Moves past a record, and returns its piece, its line and its key's size. The key is then the last
// that has been read.
inline fn pass_record(edit reader: Reader, spill: Spill) -> (Piece, Int, Size) {
  reader.advance(spill, head_size)
  head = reader.last(head_size)
  (piece, line, key_size) =
    (records.piece_of(head), records.line_of(head), Size(records.key_size_of(head)))
  reader.advance(spill, key_size)
  (piece, line, key_size)
}

// Adds one run's pieces to a block in the input's order, for an ordered section. A `RunReader`
// would make this slower, by holding each record.
pub fn add_pieces_by_line(edit spill: Spill, run: Extent, buffer_size: Size) {
  var reader = Reader.new(run, min(run.size(), buffer_size)), pieces = List<(Int, Piece)>()
  while not reader.is_finished() {
    (piece, line, _) = pass_record(edit reader, spill)
    pieces.push((line, piece))
  }

  pieces.sort_by_int(piece => piece.0)
  for (_, piece) in pieces { blocks.add_piece(edit spill, piece) }
}
