// Merges the runs of a section that doesn't fit in memory, once it has closed. Only records are
// merged, so the children's text doesn't move.
part proofs/merge

import ./blocks { Piece, piece_size }
import ./duplicates { Duplicates }
import ./keys { Collation, Keyed, Place, Ranking, precedes }
import ./records { Record, add_record, head_size }
import ./runs { Run, Runs }
import ./spill { Extent, Pile, Spill, key_padding }
import ./syntax { Order }

// How much memory a merge's buffers may take, and the sizes that suit one of them. Sorting what's
// in them takes up to as much again.
pub data MergeLimits { memory: Size, min_buffer: Size, max_buffer: Size }

// What a merge needs for each run, beside its buffer.
pub const cursor_overhead = 256

// A run's part of the merge's buffer, from `start` to `limit`. The records from `at` to `end` are
// whole, and `last` is where the last of them starts.
type Cursor {
  start: Size,
  limit: Size,
  at: Size,
  last: Size,
  end: Size,
  filled: Size,
  unread: Extent,
  lines_above: Int,
}

// A record in the merge's buffer. Its head comes just before its key.
data Buffered { key: Place }

Buffered is Keyed {
  fn place(self) -> Place { @key }
}

// Reads runs side by side. It takes the buffered records that no unread one can come before, and
// sorts them as a batch, which is several times quicker than picking them one by one from a heap.
// It keeps its memory from one section to the next.
pub type Merger {
  limits: MergeLimits,
  buffer: List<u8>,
  cursors: List<Cursor> = [],
  batch: List<Buffered>,
  ranking: Ranking,
  latest_key: List<u8> = [],  // of the record that the batches so far have ended with
  latest_line: Int = -1,
}

pub fn Merger.new(limits: MergeLimits, collation: Collation) -> Merger {
  most_records = limits.memory / head_size
  ranking = Ranking.new(most_records, collation)
  var merger = Merger { limits, buffer: [], batch: [], ranking }
  merger.buffer.reserve_exact(limits.memory + key_padding)
  merger.batch.reserve_exact(most_records)
  merger
}

// Starts on a section's runs, which have to be in its own collation. It merges them into longer
// ones, until they're few enough to be read side by side.
pub fn Merger.start(edit self, edit spill: Spill, runs: Runs) {
  smallest_buffer = max(room_for_records(@limits.memory, runs.longest), @limits.min_buffer)
  width = @limits.memory / (smallest_buffer + cursor_overhead)
  if width < 2 {
    panic("the budget leaves room for two of the longest records")
  }

  var waiting = copy runs.pile, merged = Pile.new<Run>()
  while waiting.size + merged.size > width {
    if waiting.size < 2 {
      while waiting.pop(spill) is some(run) { merged.push(edit spill, run) }
      swap(edit waiting, edit merged)
    }

    // The last of these merges takes no more runs than it has to.
    count = min(min(waiting.size, width), waiting.size + merged.size - width + 1)
    @open(pop_runs(edit waiting, spill, count), smallest_buffer)
    merged.push(edit spill, Run { records: @write_run(edit spill) })
  }

  var last = pop_runs(edit waiting, spill, waiting.size)
  last.append(pop_runs(edit merged, spill, merged.size))
  @open(last, smallest_buffer)
}

// How much of a run to buffer, at the least. Picking a batch compares keys from every run, and may
// take just one buffer's records. So a merge of hundreds of runs that each held a record or two
// would be far slower than a further pass.
//
// If the memory fits `fitting` records and each buffer holds n, there are fitting / n runs. A batch
// of n then looks at fitting / n² runs for each record. To keep that to about 16, n is the square
// root of fitting / 16, which is a quarter of the root of `fitting`.
fn room_for_records(memory: Size, longest: Size) -> Int {
  // Wherever the longest records could be merged one at a time, they still can be.
  claim result >= longest
  claim if 2 * (longest + cursor_overhead) <= memory { 2 * (result + cursor_overhead) <= memory }

  fitting = memory / (longest + cursor_overhead)
  max(fitting.isqrt().ceil_div(4), 1) * longest
}

fn pop_runs(edit pile: Pile<Run>, spill: Spill, count: Int) -> List<Run> {
  List.filled_by(count, _ => pile.pop(spill) else panic("the pile has that many"))
}

fn Merger.open(edit self, runs: [Run], smallest_buffer: Size) {
  @cursors.clear()
  @latest_key.clear()
  @latest_line = -1
  var start = 0
  for run in runs {
    share = min(@limits.memory / runs.size - cursor_overhead, @limits.max_buffer)
    limit = start + min(max(share, smallest_buffer), run.records.size())
    @cursors.push(Cursor {
      start,
      limit,
      at: start,
      last: start,
      end: start,
      filled: start,
      unread: run.records,
      lines_above: run.lines_above,
    })

    start = limit
  }

  @buffer.grow_to(start + key_padding, 0)
}

// Merges the runs that it was started on into one.
pub fn Merger.write_run(edit self, edit spill: Spill) -> Extent {
  start = spill.end()
  while @next_batch(spill) {
    for rank in 0..@batch.size {
      _ = add_record(edit spill, @buffer, @key(rank), @piece(rank))
    }
  }

  spill.since(start)
}

// Reports the section's duplicates, and if it's a sorted one, adds its pieces to a block.
pub fn Merger.finish(edit self, edit spill: Spill, order: Order) {
  var last_key = List<u8>(), first_line = 0  // No key is empty.
  while @next_batch(spill) {
    may_repeat = @ranking.has_duplicates or @record(0).key == last_key
    for rank in (if may_repeat { 0 } else { @batch.size - 1 })..@batch.size {
      record = @record(rank)
      if record.key == last_key {
        Duplicates.found(record.key, record.line, first_line)
      } else {
        last_key.clear()
        last_key.extend(record.key)
        first_line = record.line
      }
    }

    if order is :sorted {
      for rank in 0..@batch.size { blocks.add_piece(edit spill, @piece(rank)) }
    }
  }
}

inline fn Merger.key(self, rank: Size) -> Place { @batch[@ranking.index(rank)].key }

inline fn Merger.piece(self, rank: Size) -> Piece {
  records.piece_of(@buffer, Int(@key(rank).start) - head_size)
}

fn Merger.record(self, rank: Size) -> Record {
  key = @key(rank)
  Record { key: @buffer[key.start..key.end], line: key.line, piece: @piece(rank) }
}

// Sorts the records that come next, and returns false if there are none.
fn Merger.next_batch(edit self, spill: Spill) -> Bool {
  claim if succeeds {
    @ranking.lists_once(@batch.size) and @ranking.is_sorted(@buffer, @batch)
  }

  // No proof can see what's on the disk, so these two rules are checked on every call.
  claim if succeeds and not result {
    every cursor in @cursors { cursor.is_used_up() }
  }

  claim if succeeds and result {
    first = keys.place_at(@batch, @ranking.item_at(0))
    key = keys.key_of(@buffer, first)
    @ranking.collation.precedes(old @latest_key, key)
      or (old @latest_key == key and old @latest_line < first.line)
  }

  claim if succeeds and result {
    last = keys.place_at(@batch, @ranking.item_at(@batch.size - 1))
    @latest_key == keys.key_of(@buffer, last) and @latest_line == last.line
  }

  collation = @ranking.collation
  for edit cursor in @cursors { cursor.refill(spill, edit @buffer) }
  take_batch(collation, edit @cursors, @buffer, edit @batch)

  // allow(slow-guard): one pass over the batch is little beside sorting it.
  @ranking.sort(@buffer, @batch)
  if @batch.is_empty() {
    if not @cursors.all(cursor => cursor.is_used_up()) { panic("a merge takes all of its runs") }
    return false
  }

  (first, last) = (@key(0), @key(@batch.size - 1))
  first_key = @buffer[first.start..first.end]
  follows = if first_key == @latest_key {
    @latest_line < first.line
  } else {
    collation.is_before(@latest_key, first_key)
  }

  if not follows { panic("each batch of a merge comes after the one before") }

  @latest_key.clear()
  @latest_key.extend(@buffer[last.start..last.end])
  @latest_line = last.line
  true
}

fn Cursor.is_used_up(self) -> Bool { @at == @filled and @unread.start == @unread.end }

// Replaces the batch with the buffered records that no other can come before.
fn take_batch(
  collation: Collation,
  edit cursors: [Cursor],
  buffer: [u8],
  edit batch: List<Buffered>,
) {
  // Each record is either taken or left, and none is lost or repeated.
  claim is_permutation(batch + all_waiting(cursors, buffer), all_waiting(old cursors, buffer))

  // If the runs are in order, all that's taken comes before all that's left in the buffer.
  claim if (every cursor in old cursors {
    is_ascending(collation, buffer, cursor.waiting(buffer))
  }) {
    every taken in batch {
      every cursor in cursors {
        every left in cursor.waiting(buffer) { precedes(collation, buffer, taken.key, left.key) }
      }
    }
  }

  // Nor is it after the last record that has been read from any run that has more.
  claim if (every cursor in old cursors {
    is_ascending(collation, buffer, cursor.waiting(buffer))
  }) {
    every taken in batch {
      every cursor in old cursors {
        cursor.has_ended() or not precedes(collation, buffer, cursor.last_key(buffer), taken.key)
      }
    }
  }

  bound = least_last_key(collation, cursors, buffer)
  spec given = cursors
  spec is_ordered = every cursor in given {
    is_ascending(collation, buffer, cursor.waiting(buffer))
  }

  batch.clear()
  for at in 0..cursors.size {
    invariant cursors[at..] == given[at..]
    invariant is_permutation(
      batch + all_waiting(cursors[..at], buffer),
      all_waiting(given[..at], buffer),
    )
    invariant if is_ordered {
      every taken in batch { not is_past(collation, buffer, bound, taken) }
    }

    invariant if is_ordered {
      every k in 0..at {
        every left in cursors[k].waiting(buffer) { is_past(collation, buffer, bound, left) }
      }
    }

    spec (earlier, done) = (batch, cursors[..at])
    cursors[at].take_up_to(collation, bound, buffer, edit batch)
    prove cursors[..at + 1] == done + [cursors[at]] and given[..at + 1] == given[..at] + [given[at]]
    proof one_more_run(buffer, done, given[..at], cursors[at], given[at], earlier, batch)
  }

  prove cursors[..cursors.size] == cursors and given[..given.size] == given
}

// Nothing that's still on the disk can come before this. It's none once all has been read.
inline fn least_last_key(collation: Collation, cursors: [Cursor], buffer: [u8]) -> Place? {
  claim every cursor in cursors {
    cursor.has_ended()
      or result is some(least) and not precedes(collation, buffer, cursor.last_key(buffer), least)
  }

  var bound: Place? = none
  for cursor in cursors {
    if cursor.unread.size() == 0 { continue }
    last = cursor.key_at(buffer, cursor.last)
    if bound is not some(least) or keys.is_before(collation, buffer, last, least) { bound = last }
  }

  bound
}

// The key and line of the record that starts here, if its numbers are in range. This spells out
// the layout for itself, so that the claims don't share a slip in records.stet's readers.
spec fn key_of_record(buffer: [u8], at: Int, lines_above: Int) -> Place? {
  opaque

  claim if result is some(key) { at + head_size == key.start <= key.end }

  if not 0 <= at <= buffer.size - head_size { return none }
  head = buffer[at..at + head_size]
  end = at + head_size + head.load_le32(piece_size + 8)
  line = lines_above + head.load_le64(piece_size)
  if end > u32.max_value() or not Int.min_value() <= line <= Int.max_value() { return none }
  Place { start: u32(at + head_size), end: u32(end), line }
}

spec fn records_between(buffer: [u8], at: Int, end: Int, lines_above: Int) -> [Buffered] {
  decreases max(end - at, 0)

  if at >= end { return [] }
  key = key_of_record(buffer, at, lines_above) else return []
  [Buffered { key }] + records_between(buffer, key.end, end, lines_above)
}

// The run's records that are in the buffer, and haven't been taken.
spec fn Cursor.waiting(self, buffer: [u8]) -> [Buffered] {
  records_between(buffer, @at, @end, @lines_above)
}

spec fn all_waiting(cursors: [Cursor], buffer: [u8]) -> [Buffered] {
  cursors.flat_map(cursor => cursor.waiting(buffer))
}

spec fn Cursor.has_ended(self) -> Bool { @unread.start == @unread.end }

spec fn Cursor.last_key(self, buffer: [u8]) -> Place {
  key_of_record(buffer, @last, @lines_above) else Place { start: 0, end: 0, line: 0 }
}

spec fn is_ascending(collation: Collation, buffer: [u8], run: [Buffered]) -> Bool {
  every at in 0..run.size {
    every lower in 0..at { not precedes(collation, buffer, run[at].key, run[lower].key) }
  }
}

spec fn is_past(collation: Collation, buffer: [u8], bound: Place?, record: Buffered) -> Bool {
  bound is some(limit) and precedes(collation, buffer, limit, record.key)
}

inline fn Cursor.key_at(self, buffer: [u8], record: Size) -> Place {
  claim key_of_record(buffer, record, @lines_above) == result

  head = buffer[record..record + head_size]
  start = u32(record + head_size)
  Place {
    start,
    end: start + records.key_size_of(head),
    line: @lines_above + records.line_of(head),
  }
}

// Leaves at least one whole record, unless the run has ended.
fn Cursor.refill(edit self, index: Spill, edit buffer: [u8]) {
  if @unread.size() == 0 or (@at < @end and @at - @start < (@limit - @start) / 2) { return }
  kept = @filled - @at
  buffer.copy_items(@at, @start, kept)
  more = min(@limit - @start - kept, @unread.size())
  index.read(@unread.start, edit buffer[@start + kept..@start + kept + more])
  @unread.start += more
  filled = @start + kept + more
  var last = @start, end = @start
  while end + head_size <= filled {
    next = end + head_size + records.key_size_of(buffer, end)
    if next > filled { break }
    (last, end) = (end, next)
  }

  (@at, @last, @end, @filled) = (@start, last, end, filled)
}

// Moves the records that aren't after `bound` to the batch. It tries twice as many each time, so it
// makes few comparisons, and does little work for a run that has little to give.
fn Cursor.take_up_to(
  edit self,
  collation: Collation,
  bound: Place?,
  buffer: [u8],
  edit batch: List<Buffered>,
) {
  claim (old batch).is_prefix_of(batch)
  claim batch[old batch.size..] + @waiting(buffer) == (old self).waiting(buffer)
  claim if is_ascending(collation, buffer, (old self).waiting(buffer)) {
    every taken in batch[old batch.size..] { not is_past(collation, buffer, bound, taken) }
  }

  claim if is_ascending(collation, buffer, (old self).waiting(buffer)) {
    every left in @waiting(buffer) { is_past(collation, buffer, bound, left) }
  }

  spec (run, earlier) = (@waiting(buffer), batch)
  var step = 1
  while @at < @end {
    invariant step > 0 and 0 <= batch.size - earlier.size <= run.size
    invariant batch == earlier + run[..batch.size - earlier.size]

    // The batch has the start of the run, and the rest of it is still waiting.
    invariant @waiting(buffer) == run[batch.size - earlier.size..]
    invariant batch.size == earlier.size
      or not is_past(collation, buffer, bound, batch[batch.size - 1])

    first = batch.size
    var at = @at
    while at < @end and batch.size < first + step {
      invariant batch == earlier + run[..batch.size - earlier.size]
      invariant records_between(buffer, at, @end, @lines_above) == run[batch.size - earlier.size..]

      key = @key_at(buffer, at)
      batch.push(Buffered { key })
      at = key.end
    }

    if bound is some(limit)
        and keys.is_before(collation, buffer, limit, batch[batch.size - 1].key) {
      count = count_up_to(collation, buffer, limit, batch[first..])
      @at = batch[first + count].key.start - head_size
      spec taken = first + count - earlier.size
      proof records_resume(buffer, old @at, @end, @lines_above, taken)
      proof limit_splits(collation, buffer, run, limit, taken)
      batch.truncate(first + count)
      return
    }

    (@at, step) = (at, 2 * step)
  }
}

// Returns how many of some records that are in order aren't after `limit`.
inline fn count_up_to(collation: Collation, buffer: [u8], limit: Place, run: [Buffered]) -> Size {
  claim result <= run.size
  claim result == 0 or not precedes(collation, buffer, limit, run[result - 1].key)
  claim result == run.size or precedes(collation, buffer, limit, run[result].key)

  // A proof can't follow this comparison through `partition_point`.
  var low = 0, high = run.size
  while low < high {
    invariant 0 <= low <= high <= run.size
    invariant low == 0 or not precedes(collation, buffer, limit, run[low - 1].key)
    invariant high == run.size or precedes(collation, buffer, limit, run[high].key)

    middle = (low + high) / 2
    if keys.is_before(collation, buffer, limit, run[middle].key) {
      high = middle
    } else {
      low = middle + 1
    }
  }

  low
}
