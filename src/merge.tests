import random
import system { FakeDisk }
import ./model
import ./records { add_lone_record }
import ./spill { TempFiles }

with Fs, Disk, FileInfo, FileControl = FakeDisk.new()
with TempFiles = spill.temp_files(1, ".")

type Width = Int where 2 <= it <= 6

// A record's line decides its piece, so a piece that went with the wrong key would show.
fn piece_for(line: Int) -> Piece {
  extent = Extent { start: line, end: 2 * line }
  if line % 3 == 0 { :block(extent) } else { :text(extent) }
}

fn in_order(records: [(List<u8>, Int)], collation: Collation) -> List<(List<u8>, Int)> {
  records.sorted_by(((key, line)) => (model.rank(key, is_natural: collation is :natural), line))
}

fn any_key(edit rng: random.Rng, collation: Collation) -> List<u8> {
  match collation {
    :bytewise =>
      concat(["k".repeat(rng.below(3) * 7), rng.bytes(rng.below(3)).map(byte => byte % 2)])
    :natural => copy model.numbered_key(edit rng).bytes.first_items(16)
  }
}

test "merging any number of runs sorts their records by key and line" (seed: Int, width: Width) {
  collation = each(Collation.all)
  var rng = random.new(seed), spill = Spill.new(0, 64), runs = Runs.new()
  var all = List<(List<u8>, Int)>()
  for _ in 0..rng.below(40) {
    var run = List<(List<u8>, Int)>()
    for _ in 0..rng.below([5, 40][rng.below(2)]) {
      run.push((any_key(edit rng, collation), all.size + run.size))
    }

    start = spill.end()
    sizes = in_order(run, collation).map(((key, line)) => {
      add_lone_record(edit spill, Record { key, line, piece: piece_for(line) })
    })

    runs.add(edit spill, Run { records: spill.since(start) }, sizes.max() else 0)
    all.append(run)
  }

  limits = MergeLimits { memory: width * (44 + cursor_overhead), min_buffer: 10, max_buffer: 400 }
  var merger = Merger.new(limits, collation)
  merger.start(edit spill, runs)
  expect merger.cursors.size <= width
  all = in_order(all, collation)
  var count = 0
  while merger.next_batch(spill) {
    for rank in 0..merger.batch.size {
      (key, line) = all[count]
      expect merger.record(rank) == Record { key, line, piece: piece_for(line) }
      count += 1
    }
  }

  expect count == all.size
}

// Where each run's keys come from, in the sorted order.
type Layout = shuffled | sorted | reversed

fn Layout.numbers(self, count: Size) -> List<Int> {
  var numbers = List.filled_by(count, n => n), rng = random.new(1)
  match self {
    :shuffled => rng.shuffle(edit numbers)
    :sorted => {}
    :reversed => numbers.reverse()
  }

  numbers
}

// Picking a batch compares keys from every run, and those may be alike to their last bytes.
test "a merge's work for each record stays small, whatever the keys' length and order" {
  set_time_limit(120s)
  start = "k".repeat(each(500, 1500, 4000, 9000))
  numbers = each(Layout.all).numbers(3000)
  var spill = Spill.new(0, 1 << 16), runs = Runs.new()
  for run in numbers.chunks(each(10, 30)) {
    run_start = spill.end()
    sizes = run.sorted().map(line => {
      key = "{start}{line.zero_pad(4)}"
      add_lone_record(edit spill, Record { key: key.bytes, line, piece: piece_for(line) })
    })

    runs.add(edit spill, Run { records: spill.since(run_start) }, sizes.max() else 0)
  }

  size = spill.size()
  var merger = Merger.new(
    MergeLimits { memory: 1 << 20, min_buffer: 4 << 10, max_buffer: 16 << 10 },
    :bytewise,
  )
  merger.start(edit spill, runs)
  var runs_looked_at = 0
  while merger.next_batch(spill) { runs_looked_at += merger.cursors.size }
  expect runs_looked_at <= 40 * numbers.size

  // Nor is that bought with many passes over the disk.
  expect spill.size() <= 3 * size
}
