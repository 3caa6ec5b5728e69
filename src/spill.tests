import system { FakeDisk }

with Fs, Disk, FileInfo, FileControl = FakeDisk.new()
with TempFiles = temp_files(2, ".")

test "any range reads back, from the disk, the buffer or both" (
  pieces: List<List<u8>>,
  a: u8,
  b: u8,
) {
  var spill = Spill.new(1, 16)
  first = spill.end()
  for at, piece in pieces {
    spill.add_range<40>(concat([piece, [0xee; 40]]), 0, piece.size)
    if at % 3 == 2 { spill.flush() }
  }

  all = pieces.flatten()
  start = Int(a) % (all.size + 1)
  var found = List.filled(Int(b) % (all.size - start + 1), u8(0))
  spill.read(first + start, edit found)
  expect spill.size() == all.size and spill.used < 16
  expect found == all[start..start + found.size]

  spill.flush()
  found.fill(0)
  Spill.new(0, 16).read(first + start, edit found)
  expect found == all[start..start + found.size]
}

test "items read back through a small buffer" (items: List<List<u8>>) {
  var spill = Spill.new(0, 16)
  for item in items { spill.add(item) }
  var reader = Reader.new(spill.since(0), 11)
  for item in items {
    reader.advance(spill, item.size)
    expect reader.last(item.size) == item
  }

  expect reader.is_finished()
}

test "a pile acts as a stack, whatever is added between its items" (steps: List<Text?>) {
  var spill = Spill.new(0, 16), pile = Pile.new<Text>(), model = List<Text>()
  for step in steps {
    spill.add("other")
    if step is some(text) {
      pile.push(edit spill, text)
      model.push(text)
    } else {
      expect pile.pop(spill) == model.pop()
    }

    expect pile.size == model.size
  }
}

test "the folder isn't needed until the buffer fills" with TempFiles = temp_files(1, "missing") {
  var spill = Spill.new(0, 16)
  spill.add("fifteen bytes..")
  expect spill.add("!") fails io.Error { reason: :missing, .. }
}
