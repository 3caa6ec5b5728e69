// Text in the spill file. A block is an extent that holds a series of pieces, each of which is text
// or a reference to an earlier block. So a section is put inside another without copying it.
//
// A piece starts with a number, which is twice its size, plus one if it's a reference. Then comes
// the text, or else a number that says where the block starts. Numbers are in LEB128.
import ./spill { Extent, Pile, Reader, Spill }

pub type Piece = text([u8]) | reference(Extent)

// A piece as it's first read. If it's text, that many bytes come next.
pub type PieceStart = text(Size) | reference(Extent)

pub fn add_piece(edit spill: Spill, piece: Piece) {
  match piece {
    :text(text) => {
      start_text(edit spill, text.size)
      spill.add(text)
    }
    :reference(block) => {
      spill.add_number(2 * block.size() + 1)
      spill.add_number(block.start)
    }
  }
}

// The caller has to add exactly `size` bytes next.
pub fn start_text(edit spill: Spill, size: Size) { spill.add_number(2 * size) }

pub inline fn read_piece_start(edit reader: Reader, spill: Spill) -> PieceStart {
  number = reader.read_number(spill)
  if number % 2 == 0 { return :text(number / 2) }
  start = reader.read_number(spill)
  :reference(Extent { start, end: start + number / 2 })
}

// Turns pieces back into plain text. It remembers where to go on in each block that it's inside.
// Input can nest without limit, so only the latest of those places are kept in memory.
pub type Stitcher {
  reader: Reader,
  page_size: Size,
  returns: List<Extent> = [],
  older_returns: Pile<List<Extent>> = Pile.new(),
}

pub fn Stitcher.new(buffer_size: Size, page_size: Size) -> Stitcher {
  require page_size > 0

  Stitcher { reader: Reader.new(Extent { start: 0, end: 0 }, buffer_size), page_size }
}

pub fn Stitcher.stitch<E>(edit self, edit spill: Spill, piece: Piece, add: fn([u8]) fails E) {
  match piece {
    :text(text) => return add(text)
    :reference(block) => @reader.jump_to(block)
  }

  loop {
    while @reader.is_finished() { @reader.jump_to(@pop_return(spill) else return) }
    match read_piece_start(edit @reader, spill) {
      :text(size) => @copy_text(spill, size, add)
      :reference(block) => {
        if not @reader.is_finished() { @push_return(edit spill, @reader.remaining()) }
        @reader.jump_to(block)
      }
    }
  }
}

fn Stitcher.copy_text<E>(edit self, spill: Spill, size: Size, add: fn([u8]) fails E) {
  var left = size
  while left > 0 {
    @reader.fill(spill, 1)
    text = @reader.buffered().first_items(left)
    if text.is_empty() { panic("a piece never runs past its block") }
    add(text)
    copied = text.size
    left -= copied
    @reader.skip(copied)
  }
}

// One page stays when another leaves, so that going up and down at the edge doesn't keep paging.
fn Stitcher.push_return(edit self, edit spill: Spill, rest: Extent) {
  if @returns.size == 2 * @page_size {
    newer = @returns.split_off(@page_size)
    @older_returns.push(edit spill, replace(edit @returns, newer))
  }

  @returns.push(rest)
}

fn Stitcher.pop_return(edit self, spill: Spill) -> Extent? {
  if @returns.is_empty() { @returns = try @older_returns.pop(spill) }
  @returns.pop()
}
