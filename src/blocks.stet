// Text is spilled just once, and from then on only references to it are moved. A block is an extent
// that lists pieces, each of which refers to some text or to an earlier block.
import bytes { Bytes }
import ./spill { Extent, Pile, Reader, Spill }

pub type Piece = text(Extent) | block(Extent)

pub Piece is Bytes

// A piece is stored as its address, and then twice its size, plus one if it's a block.
pub const piece_size = 16

pub inline fn Piece.store(self, edit into: [u8]) {
  (extent, is_block) = match self {
    :text(text) => (text, false)
    :block(block) => (block, true)
  }

  into.store_le64(0, u64(extent.start))
  into.store_le64(8, u64(2 * extent.size() + Int(is_block)))
}

pub inline fn Piece.load(from: [u8]) -> Piece {
  (start, number) = (Int(from.load_le64(0)), Int(from.load_le64(8)))
  extent = Extent { start, end: start + (number >> 1) }
  if (number & 1) == 0 { :text(extent) } else { :block(extent) }
}

pub inline fn add_piece(edit spill: Spill, piece: Piece) {
  piece.store(edit spill.spare())
  spill.keep(piece_size)
}

// The output is put together in batches of `size` bytes, or fewer if they'd have too many `pieces`.
// For `page_size`, see `Stitcher`.
pub data StitchLimits { size: Size, pieces: Size, buffer_size: Size, page_size: Size }

// Lists the text that a block stands for. It remembers where to go on in each block that it's
// inside. Input can nest without limit, so only the latest of those places are kept in memory.
pub type Stitcher {
  limits: StitchLimits,
  spill: Spill,
  reader: Reader,
  text: Extent = Extent { start: 0, end: 0 },  // what the last batch had no room for
  listed: Int = 0,                             // how many bytes the batches have had
  returns: List<Extent> = [],
  older_returns: Pile<List<Extent>> = Pile.new(),
}

// `spill` is the one that the blocks were added to.
pub fn Stitcher.new(take spill: Spill, block: Extent, limits: StitchLimits) -> Stitcher {
  require limits.size > 0, limits.pieces > 0, limits.page_size > 0

  Stitcher { limits, spill, reader: Reader.new(block, limits.buffer_size) }
}

// Returns the next extents of text to pass to `gather`, or none after the last.
pub fn Stitcher.next_batch(edit self) -> List<Extent>? {
  var batch = List<Extent>(), text = @text
  var room = @limits.size - @listed % @limits.size
  @listed += room
  while room > 0 and batch.size < @limits.pieces {
    if text.size() == 0 { text = @next_text() else break }
    size = min(text.size(), room)
    if size > 0 {
      batch.push(Extent { start: text.start, end: text.start + size })
    }

    text.start += size
    room -= size
  }

  (@text, @listed) = (text, @listed - room)
  if batch.is_empty() { none } else { batch }
}

inline fn Stitcher.next_text(edit self) -> Extent? {
  loop {
    while @reader.is_finished() { @reader.jump_to(try @pop_return()) }
    @reader.advance(@spill, piece_size)
    match Piece.load(@reader.last(piece_size)) {
      :text(text) => return text
      :block(block) => {
        if not @reader.is_finished() { @push_return(@reader.remaining()) }
        @reader.jump_to(block)
      }
    }
  }
}

// One page stays when another leaves, so that going up and down at the edge doesn't keep paging.
fn Stitcher.push_return(edit self, rest: Extent) {
  if @returns.size == 2 * @limits.page_size {
    newer = @returns.split_off(@limits.page_size)
    @older_returns.push(edit @spill, replace(edit @returns, newer))
  }

  @returns.push(rest)
}

fn Stitcher.pop_return(edit self) -> Extent? {
  if @returns.is_empty() { @returns = try @older_returns.pop(@spill) }
  @returns.pop()
}
