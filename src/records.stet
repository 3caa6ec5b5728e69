// How a child of a section is listed in a temporary file. A record is a head and then a key. The
// head has the child's piece (see blocks.stet), its line and its key's size. Its text is elsewhere.
import ./blocks { Piece, piece_size }
import ./keys { Place }
import ./lines
import ./spill { Spill, key_padding }

// A child of the section. No two have the same line, so the order of the runs doesn't matter.
pub data Record { key: [u8], line: Int, piece: Piece }

// Where each part of a head starts, after the piece.
const line_at = piece_size
const key_size_at = line_at + 8

pub const head_size = key_size_at + 4

// Each of these reads one part of the head that starts at `record`. A merge seldom needs them all.
pub inline fn piece_of(bytes: [u8], record: Int = 0) -> Piece {
  Piece.load(bytes[record..record + piece_size])
}

pub inline fn line_of(bytes: [u8], record: Int = 0) -> Int {
  Int(bytes.load_le64(record + line_at))
}

pub inline fn key_size_of(bytes: [u8], record: Int = 0) -> u32 {
  bytes.load_le32(record + key_size_at)
}

// The keys that go into records are sorted first, and may be in the input's text. So each padding
// has to do for the ones before it.
claim keys.sort_padding <= key_padding <= lines.text_padding

// Adds a record to the run that's being written, and returns its size. The caller supplies them in
// order.
pub inline fn add_record(edit spill: Spill, text: [u8], key: Place, piece: Piece) -> Size {
  require key.start <= key.end <= text.size, key.start + key_padding <= text.size

  edit head = spill.spare()
  piece.store(edit head)
  head.store_le64(line_at, u64(key.line))
  head.store_le32(key_size_at, key.end - key.start)
  spill.keep(head_size)
  spill.add_key(text, key.start, key.end)
  head_size + key.end - key.start
}

// Adds a record whose key is by itself.
pub fn add_lone_record(edit spill: Spill, record: Record) -> Size {
  key = Place { start: 0, end: u32(record.key.size), line: record.line }
  add_record(edit spill, concat([record.key, [0; key_padding]]), key, record.piece)
}
