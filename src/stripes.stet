// Sorts a large file on several cores. It's cut into stripes, each of which a worker reads and
// spills by itself, logging its events. The logs are replayed in order, as if one sorter had read
// it all.
import cores
import io
import ./budget { Budget, StripeLimits }
import ./digests { Digest }
import ./events
import ./keys { Collation }
import ./output { Sorted }
import ./oversized { Oversized }
import ./sorter { Sorter }
import ./spill { Extent, Spill }
import ./syntax { BadLine }

// A range of the input's bytes.
data Stripe { start: Size, end: Size }

// The events count lines from the stripe's start, and stop at its mistake.
data SpilledStripe { log: Extent, line_count: Int, mistake: BadLine?, digest: Digest }

locked port Workers = IdleWorkers { borrow, give_back }

type IdleWorkers { sorters: List<Sorter> }

fn IdleWorkers.borrow(edit self) -> Sorter { @sorters.pop() else panic("each core has one") }

fn IdleWorkers.give_back(edit self, take worker: Sorter) { @sorters.push(worker) }

// The stripes that have been replayed. It isn't in `Replay`, since a fold that fails drops its
// state.
locked port Replayed = Digest { append, so_far }

type Replay { oversized: Oversized, index: Spill, lines_above: Int = 0 }

// Sorts the first `size` bytes of the file, and sets `digest` to theirs. If it fails, that covers
// as many of them as it got through.
pub fn sort(
  file: io.File,
  size: Size,
  edit digest: Digest,
  memory: Budget,
  collation: Collation,
) -> Sorted {
  require size > 0

  with Replayed = Digest {} {
    sorted = spill_and_replay(file, size, memory, collation) catch e {
      digest = Replayed.so_far()
      fail e
    }

    digest = Replayed.so_far()
    sorted
  }
}

fn spill_and_replay(file: io.File, size: Size, memory: Budget, collation: Collation) -> Sorted {
  sorters = List.filled_by(cores.count(), number => Sorter.new_worker(memory, collation, number))
  with Workers = IdleWorkers { sorters } {
    (replay, _) = cores.fold_stream(
      Stripe { start: 0, end: 0 },
      (edit stripe) => {
        if stripe.end == size { return none }
        stripe = Stripe { start: stripe.end, end: find_end(file, size, stripe.end, memory.stripes) }
        stripe
      },
      :in_order,
      Replay {
        oversized: Oversized.new(memory, collation),
        index: Spill.new(0, memory.buffer_size),
      },
      stripe => spill_stripe(file, stripe, stripe.end == size),
      (edit replay, take spilled) => replay.add(spilled),
    )

    spill.discard(List.filled_by(cores.count(), number => sorter.run_file(number)))
    :spilled(replay.oversized.stitcher(take replay.index))
  }
}

fn spill_stripe(file: io.File, stripe: Stripe, is_last: Bool) -> SpilledStripe {
  var worker = Workers.borrow(), at = stripe.start, mistake: BadLine? = none, digest = Digest {}
  worker.start_stripe(is_first: stripe.start == 0)
  {
    worker.read((edit into) => {
      size = min(into.size, stripe.end - at)
      read_exactly(file, at, edit into[..size])
      digest.add(into[..size])
      at += size

      // The stripe was cut after a line feed. Without that, its last line would be split in two.
      if at == stripe.end and not is_last and into[..size].last() is some(last) and last != '\n' {
        fail file.error(:changed)
      }

      size
    })

    if not worker.end_stripe(is_last) { fail file.error(:changed) }
  } catch BadLine(bad) {
    mistake = bad
  }

  spilled = SpilledStripe { log: worker.flush(), line_count: worker.line, mistake, digest }
  Workers.give_back(worker)
  spilled
}

// A file that has become shorter fails as it does for an `io.Reader`.
fn read_exactly(file: io.File, at: Size, edit into: [u8]) {
  if not into.is_empty() and file.read_at(at, edit into) < into.size { fail file.error(:busy) }
}

fn Replay.add(edit self, spilled: SpilledStripe) {
  Replayed.append(spilled.digest)
  events.replay(spilled.log, @lines_above, edit @index, (edit index, event) => {
    @oversized.handle(edit index, event)
  })

  if spilled.mistake is some(bad) { fail BadLine { ..bad, line: @lines_above + bad.line } }
  @lines_above += spilled.line_count
}

// A stripe goes on for longer if there's nowhere to cut it, as in a huge entry.
fn find_end(file: io.File, size: Size, start: Size, limits: StripeLimits) -> Size {
  var window = List.filled(limits.window, u8(0)), at = start + limits.size
  while at + window.size < size {
    read_exactly(file, at, edit window)
    if find_cut(window) is some(cut) { return at + cut }
    at += limits.size
  }

  size
}

// Finds a place where one item has ended and another starts, in a section that has the whole window
// in it. So a section is only cut if it's at least that large. A whole line follows the cut, which
// the file's last line may need to take its ending from.
fn find_cut(window: [u8]) -> Size? {
  var start = try window.find('\n') + 1, has_item_ended = false, depth = 0
  var cut: Size? = none, least_depth = 0
  while window[start..].find('\n') is some(line_feed) {
    // If there's a mistake, the worker that reads this line will say so.
    kind = syntax.classify(window[start..start + line_feed + 1]) catch _ { return cut }
    if cut is none and has_item_ended and kind is not :continuation and depth == least_depth {
      cut = start
    }

    has_item_ended = kind is :entry(_) | :continuation | :opener(_, _) | :closer(_)
    depth += Int(kind is :opener(_, _)) - Int(kind is :closer(_))
    if depth < least_depth { (cut, least_depth) = (none, depth) }
    start += line_feed + 1
  }

  cut
}

test find_cut {
  "a=\nb=\nc=\nd=\n"        => 6
  "\na=\n|\n#\nb=\n"        => 6
  "\na=\nb=\n}\nc \{\nd=\n" => 9
  "\n#\n\na=\n|\nb"         => none
  "long\ns \{\na=\nb=\n"    => none
  "\na=\nb=\n}\nlong"       => none
  "a long line"             => none
}
