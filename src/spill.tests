import system { FakeDisk }

with Fs, Disk, FileInfo, FileControl = FakeDisk.new()

test "any range reads back, from the disk, the buffer or both" (
  pieces: List<List<u8>>,
  a: u8,
  b: u8,
) {
  var spill = Spill.new(".", 16)
  for piece in pieces { spill.add(piece) }
  all = pieces.flatten()
  start = Int(a) % (all.size + 1)
  var found = List.filled(Int(b) % (all.size - start + 1), u8(0))
  spill.read(start, edit found)
  expect spill.size() == all.size and spill.buffer.size <= 16
  expect found == all[start..start + found.size]
}

test "numbers read back through a small buffer" (numbers: List<Size>) {
  var spill = Spill.new(".", 16)
  for number in numbers { spill.add_number(number) }
  var reader = Reader.new(spill.since(0), 11)
  for number in numbers { expect reader.read_number(spill) == number }
  expect reader.is_finished()
}

test "a pile acts as a stack, whatever is added between its items" (steps: List<Text?>) {
  var spill = Spill.new(".", 16), pile = Pile.new<Text>(), model = List<Text>()
  for step in steps {
    spill.add("other")
    if step is some(text) {
      pile.push(edit spill, text)
      model.push(text)
    } else {
      expect pile.pop(spill) == model.pop()
    }

    expect pile.size == model.size
  }
}

test "the folder isn't needed until the buffer fills" {
  var spill = Spill.new("missing", 16)
  spill.add("sixteen bytes...")
  expect spill.add("!") fails io.Error { reason: :missing, .. }
}
