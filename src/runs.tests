import random
import system { FakeDisk }

with Fs, Disk, FileInfo, FileControl = FakeDisk.new()

type Width = Int where 2 <= it <= 6

// A record's line decides its piece, so a piece that went with the wrong key would show.
fn piece_for(line: Int) -> Piece {
  text: [u8] = "0123456789"
  if line % 3 == 0 {
    :reference(Extent { start: line, end: 2 * line })
  } else {
    :text(text[..line % 10])
  }
}

test "merging any number of runs sorts their records by key and line" (seed: Int, width: Width) {
  var rng = random.new(seed), spill = Spill.new(".", 64), runs = Runs.new()
  var all = List<(List<u8>, Int)>()
  for _ in 0..rng.below(40) {
    var run = List<(List<u8>, Int)>()
    for _ in 0..rng.below(5) {
      key = concat(["k".repeat(rng.below(3) * 7), rng.bytes(rng.below(3)).map(byte => byte % 2)])
      run.push((key, all.size + run.size))
    }

    start = spill.size()
    for (key, line) in run.sorted() {
      runs.add_record(edit spill, Record { key, line, piece: piece_for(line) })
    }

    runs.end_run(edit spill, start)
    all.append(run)
  }

  limits = MergeLimits { memory: width * (25 + cursor_overhead), min_buffer: 10, max_buffer: 40 }
  var merge = runs.start_merge(edit spill, limits)
  expect merge.cursors.size <= width
  all.sort()
  var count = 0
  merge.each_record(edit spill, (edit _, record) => {
    (key, line) = all[count]
    expect record == Record { key, line, piece: piece_for(line) }
    count += 1
  })

  expect count == all.size
}
