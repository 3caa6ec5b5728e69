// How a child of a section is listed in a temporary file. A record is a head and then a key. The
// head has the child's piece (see blocks.stet), its line and its key's size. Its text is elsewhere.
import ./blocks { Piece, piece_size }
import ./keys { Place }
import ./spill { Spill }

// A child of the section. No two have the same line, so the order of the runs doesn't matter.
pub data Record { key: [u8], line: Int, piece: Piece }

pub const head_size = piece_size + 12

// Adds a record to the run that's being written, and returns its size. The caller supplies them in
// order.
pub inline fn add_record(edit spill: Spill, text: [u8], key: Place, piece: Piece) -> Size {
  require key.start <= key.end <= text.size, key.start + 64 <= text.size

  edit head = spill.spare()
  piece.store(edit head)
  head.store_le64(piece_size, u64(key.line))
  head.store_le32(piece_size + 8, key.end - key.start)
  spill.keep(head_size)
  spill.add_range<64>(text, key.start, key.end)
  head_size + key.end - key.start
}

// Adds a record whose key is by itself.
pub fn add_lone_record(edit spill: Spill, record: Record) -> Size {
  key = Place { start: 0, end: u32(record.key.size), line: record.line }
  add_record(edit spill, concat([record.key, [0; 64]]), key, record.piece)
}
