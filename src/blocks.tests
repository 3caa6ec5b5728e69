import system { FakeDisk }

with Fs, Disk, FileInfo, FileControl = FakeDisk.new()

fn add_block(edit spill: Spill, pieces: [Piece]) -> Extent {
  start = spill.size()
  for piece in pieces { add_piece(edit spill, piece) }
  spill.since(start)
}

fn stitched(edit spill: Spill, block: Extent) -> List<u8> {
  var stitcher = Stitcher.new(12, 2), output = List<u8>()
  stitcher.stitch(edit spill, :reference(block), text => output.extend(text))
  output
}

test "references are replaced by their text" (levels: List<(List<u8>, List<u8>)>) {
  var spill = Spill.new(".", 16), expected = List<u8>()
  var block = add_block(edit spill, [])
  for (before, after) in levels {
    sibling = add_block(edit spill, [:text(after)])
    block = add_block(edit spill, [:text(before), :reference(block), :reference(sibling)])
    expected = concat([before, expected, after])
  }

  expect stitched(edit spill, block) == expected
}

test "blocks may nest far deeper than the places that are kept in memory" {
  var spill = Spill.new(".", 64)
  var block = add_block(edit spill, [:text("-".repeat(100))])
  for _ in 0..300 {
    block = add_block(edit spill, [:text("("), :reference(block), :text(")")])
  }

  expect stitched(edit spill, block) == ("(".repeat(300) + "-".repeat(100) + ")".repeat(300)).bytes
}
