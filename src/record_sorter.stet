// Sorts any number of records into one run, by their keys' bytes and then their lines.
import ./blocks { Piece }
import ./keys { Keyed, Place, Ranking }
import ./merge { MergeLimits, Merger }
import ./records { Record }
import ./runs { Run, RunReader, Runs }
import ./spill { Extent, Spill, key_padding }

// How many bytes of keys and how many records are sorted in memory at once. `text` has to be enough
// for the longest key.
pub data RecordLimits { text: Size, count: Size, merge: MergeLimits }

data Held { key: Place, piece: Piece }

Held is Keyed {
  fn place(self) -> Place { @key }
}

// It keeps its memory from one sort to the next.
pub type RecordSorter {
  limits: RecordLimits,
  text: List<u8> = [],
  held: List<Held> = [],
  ranking: Ranking,
  runs: Runs? = none,  // once the records have outgrown the memory
  merger: Merger,
}

pub fn RecordSorter.new(limits: RecordLimits) -> RecordSorter {
  var sorter = RecordSorter {
    limits,
    ranking: Ranking.new(limits.count, :bytewise),
    merger: Merger.new(limits.merge, :bytewise),
  }

  sorter.text.reserve_exact(limits.text + key_padding)
  sorter.held.reserve_exact(limits.count)
  sorter
}

// No two records may have both the same key and the same line.
pub fn RecordSorter.add(edit self, edit spill: Spill, record: Record) {
  require record.key.size <= @limits.text

  if @held.size == @limits.count or @text.size + record.key.size > @limits.text {
    @add_run(edit spill)
  }

  start = u32(@text.size)
  @text.extend(record.key)
  key = Place { start, end: u32(@text.size), line: record.line }
  @held.push(Held { key, piece: record.piece })
}

// Returns all that were added since the last time, in order.
pub fn RecordSorter.finish(edit self, edit spill: Spill) -> RunReader {
  sorted = if @runs is none {
    @write_held(edit spill).0
  } else {
    @add_run(edit spill)
    @merger.start(edit spill, @runs.take() else panic("one was just added"))
    @merger.write_run(edit spill)
  }

  RunReader.new(spill, sorted, @limits.merge.max_buffer)
}

fn RecordSorter.add_run(edit self, edit spill: Spill) {
  (records, longest) = @write_held(edit spill)
  var all = @runs.take() else Runs.new()
  all.add(edit spill, Run { records }, longest)
  @runs = all
}

// Also returns the size of the longest record.
fn RecordSorter.write_held(edit self, edit spill: Spill) -> (Extent, Size) {
  @text.grow_by(key_padding, 0)

  // allow(slow-guard): one pass over the records is little beside sorting them.
  @ranking.sort(@text, @held)
  start = spill.end()
  var longest = 0
  for rank in 0..@held.size {
    record = @held[@ranking.index(rank)]
    longest = max(longest, records.add_record(edit spill, @text, record.key, record.piece))
  }

  @text.clear()
  @held.clear()
  (spill.since(start), longest)
}
