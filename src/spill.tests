import system { FakeDisk }

with Fs, Disk, FileInfo, FileControl = FakeDisk.new()
with TempFiles = temp_files(2, ".")

test "any range reads back, from the disk, the buffer or both" (
  pieces: List<List<u8>>,
  a: u8,
  b: u8,
) {
  var spill = Spill.new(1, 16)
  first = spill.end()
  for at, piece in pieces {
    spill.add_range<40>(concat([piece, [0xee; 40]]), 0, piece.size)
    if at % 3 == 2 { spill.flush() }
  }

  all = pieces.flatten()
  start = Int(a) % (all.size + 1)
  var found = List.filled(Int(b) % (all.size - start + 1), u8(0))
  spill.read(first + start, edit found)
  expect spill.size() == all.size and spill.used < 16
  expect found == all[start..start + found.size]

  spill.flush()
  found.fill(0)
  Spill.new(0, 16).read(first + start, edit found)
  expect found == all[start..start + found.size]
}

test "items read back through a small buffer" (items: List<List<u8>>) {
  var spill = Spill.new(0, 16)
  for item in items { spill.add(item) }
  var reader = Reader.new(spill.since(0), 11)
  for item in items {
    reader.advance(spill, item.size)
    expect reader.last(item.size) == item
  }

  expect reader.is_finished()
}

test "a pile acts as a stack, whatever is added between its items" (steps: List<Text?>) {
  var spill = Spill.new(0, 16), pile = Pile.new<Text>(), model = List<Text>()
  for step in steps {
    spill.add("other")
    if step is some(text) {
      pile.push(edit spill, text)
      model.push(text)
    } else {
      expect pile.pop(spill) == model.pop()
    }

    expect pile.size == model.size
  }
}

type Edit = add(List<u8>) | rewrite(at: u8, data: List<u8>) | truncate(by: u8) | flush

test "a spill can be rewritten and cut short, on the disk, in the buffer or across both" (
  edits: List<Edit>,
) {
  var spill = Spill.new(1, 16), model = List<u8>()
  first = spill.end()
  for step in edits {
    match step {
      :add(data) => {
        spill.add(data)
        model.extend(data)
      }
      :rewrite(at, data) => {
        start = Int(at) % (model.size + 1)
        part = data.first_items(model.size - start)
        spill.rewrite(first + start, part)
        model[start..start + part.size].copy_from(part)
      }
      :truncate(size) => {
        model.truncate(model.size - Int(size) % (model.size + 1))
        spill.truncate(model.size)
      }
      :flush => spill.flush()
    }

    var found = List.filled(spill.size(), u8(0))
    spill.read(first, edit found)
    expect found == model
  }
}

test "a spill acts as a stack of numbers" (steps: List<u32?>) {
  var spill = Spill.new(1, 40), model = List<[Int; 2]>()
  for step in steps {
    if step is some(number) {
      numbers = [Int(number), Int(number) << 30]
      spill.push(numbers)
      model.push(numbers)
    } else if model.pop() is some(top) {
      expect spill.pop<2>() == top
    }
  }

  while model.pop() is some(top) { expect spill.pop<2>() == top }
  expect spill.size() == 0
}

test "the folder isn't needed until the buffer fills" with TempFiles = temp_files(1, "missing") {
  var spill = Spill.new(0, 16)
  spill.add("fifteen bytes..")
  expect spill.add("!") fails io.Error { reason: :missing, .. }
}
