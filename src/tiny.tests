// Budgets for tests.
import random
import ./blocks { StitchLimits }
import ./budget { Budget, StripeLimits }
import ./merge { MergeLimits }
import ./tree { Capacity }

// It has room for `width` runs, each with a buffer for one or two short records.
pub fn tiny_merge(width: Size) -> MergeLimits {
  MergeLimits { memory: width * (72 + merge.cursor_overhead), min_buffer: 16, max_buffer: 72 }
}

// With budgets this small, a few lines go through every path that a huge file does.
pub fn tiny_budget(
  text: Size = 128,
  spans: Size = 16,
  children: Size = 16,
  open: Size = 8,
) -> Budget {
  tree = Capacity { text, spans, children, open }
  Budget {
    stripes: StripeLimits { workers: 4, tree, size: text / 2, window: 60 },
    tree,
    merge: tiny_merge(width: 3),
    max_run: 7,
    max_part: 32,
    stitch: StitchLimits { size: 300, pieces: 7, buffer_size: 40, page_size: 2 },
    buffer_size: 256,
  }
}

pub fn any_budget(seed: Int) -> Budget {
  var rng = random.stream(seed, 1)
  sizes = List.filled_by(4, _ => [4, 5, 9, 30, 1000][rng.below(5)])
  tiny_budget(16 * sizes[0], sizes[1], sizes[2], sizes[3])
}
