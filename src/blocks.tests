import system { FakeDisk }
import ./gather
import ./spill { TempFiles }

with Fs, Disk, FileInfo, FileControl = FakeDisk.new()
with TempFiles = spill.temp_files(1, ".")

fn add_block(edit spill: Spill, pieces: [Piece]) -> Extent {
  start = spill.end()
  for piece in pieces { add_piece(edit spill, piece) }
  spill.since(start)
}

fn add_text(edit spill: Spill, text: [u8]) -> Piece {
  start = spill.end()
  spill.add(text)
  :text(spill.since(start))
}

fn stitched(take spill: Spill, block: Extent) -> List<u8> {
  spill.flush()
  limits = StitchLimits { size: 20, pieces: 3, buffer_size: 40, page_size: 2 }
  var stitcher = Stitcher.new(spill, block, limits), output = List<u8>()
  while stitcher.next_batch() is some(batch) {
    text = gather.gather(batch)
    expect batch.size <= 3 and 0 < text.size <= 20 - output.size % 20
    output.extend(text)
  }

  output
}

test "references are replaced by their text" (levels: List<(List<u8>, List<u8>)>) {
  var spill = Spill.new(0, 16), expected = List<u8>()
  var block = add_block(edit spill, [])
  for (before, after) in levels {
    (first, last) = (add_text(edit spill, before), add_text(edit spill, after))
    sibling = add_block(edit spill, [last])
    block = add_block(edit spill, [first, :block(block), :block(sibling)])
    expected = concat([before, expected, after])
  }

  expect stitched(spill, block) == expected
}

test "blocks may nest far deeper than the places that are kept in memory" {
  var spill = Spill.new(0, 64)
  middle = add_text(edit spill, "-".repeat(100))
  (opener, closer) = (add_text(edit spill, "("), add_text(edit spill, ")"))
  var block = add_block(edit spill, [middle])
  for _ in 0..300 {
    block = add_block(edit spill, [opener, :block(block), closer])
  }

  expect stitched(spill, block) == ("(".repeat(300) + "-".repeat(100) + ")".repeat(300)).bytes
}
