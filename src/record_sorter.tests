import system { FakeDisk }
import ./spill { TempFiles }
import ./tiny { tiny_merge }

with Fs, Disk, FileInfo, FileControl = FakeDisk.new()
with TempFiles = spill.temp_files(1, ".")

test "records come back in order, however few are held at once" (lists: List<List<List<u8>>>) {
  merge = tiny_merge(width: 2)
  var sorter = RecordSorter.new(RecordLimits { text: 40, count: each(1, 3, 100), merge })
  var spill = Spill.new(0, 256)
  for list in lists {
    var added = List<(List<u8>, Int)>(), found = List<(List<u8>, Int)>()
    for at, bytes in list {
      (key, line) = (bytes.first_items(40), list.size - at)
      sorter.add(edit spill, Record { key, line, piece: :text(Extent { start: 0, end: line }) })
      added.push((copy key, line))
    }

    var reader = sorter.finish(edit spill)
    while reader.record() is some(record) {
      expect record.piece == :text(Extent { start: 0, end: record.line })
      found.push((copy record.key, record.line))
      reader.advance(spill)
    }

    expect found == added.sorted()
  }
}
