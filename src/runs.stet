// The children of a section that doesn't fit in memory are written out in runs, each of which is a
// series of records in sorted order. merge.stet puts them together.
import bytes { Bytes }
import ./blocks { Piece }
import ./records { Record, head_size }
import ./spill { Extent, Pile, Reader, Spill }

// Its records' lines count from `lines_above`, since a stripe's worker doesn't know where it is.
pub data Run { records: Extent, lines_above: Int = 0 }

pub Run is Bytes

// `longest` is the size of the longest record, which a merge's buffers have to hold.
pub type Runs { pub readonly pile: Pile<Run> = Pile.new(), pub readonly longest: Size = 0 }

pub Runs is Bytes

pub fn Runs.new() -> Runs { Runs {} }

pub fn Runs.add(edit self, edit spill: Spill, run: Run, longest: Size) {
  if run.records.size() > 0 { @pile.push(edit spill, run) }
  @longest = max(@longest, longest)
}

// Reads one run, a record at a time.
pub type RunReader { reader: Reader, head: (Piece, Int, Size)? = none }

pub fn RunReader.new(spill: Spill, run: Extent, buffer_size: Size) -> RunReader {
  var opened = RunReader { reader: Reader.new(run, min(run.size(), buffer_size)) }
  opened.advance(spill)
  opened
}

// Returns none after the last.
pub inline fn RunReader.record(self) -> Record? {
  (piece, line, key_size) = try @head
  Record { key: @reader.last(key_size), line, piece }
}

pub fn RunReader.advance(edit self, spill: Spill) {
  @head = none
  if @reader.is_finished() { return }
  @reader.advance(spill, head_size)
  head = @reader.last(head_size)
  key_size = Size(records.key_size_of(head))
  @head = (records.piece_of(head), records.line_of(head), key_size)
  @reader.advance(spill, key_size)
}

// Adds one run's pieces to a block in the input's order, for an ordered section.
pub fn add_pieces_by_line(edit spill: Spill, run: Extent, buffer_size: Size) {
  var reader = RunReader.new(spill, run, buffer_size), pieces = List<(Int, Piece)>()
  while reader.record() is some(record) {
    pieces.push((record.line, record.piece))
    reader.advance(spill)
  }

  pieces.sort_by_int(piece => piece.0)
  for (_, piece) in pieces { blocks.add_piece(edit spill, piece) }
}
