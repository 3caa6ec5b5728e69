// Shares out the memory that the user allows.

import ./blocks { StitchLimits }
import ./compare { CompareLimits }
import ./merge { MergeLimits }
import ./pairing
import ./record_sorter { RecordLimits }
import ./records
import ./syntax
import ./tree { Capacity }

const kib = 1024
const mib = 1024 * kib

pub const min_memory = 4 * mib

// The program's code, its stacks, and the buffers whose size is fixed.
const fixed_memory = 3 * mib

// README.md's limit on a key is 1/256 of the budget after this much.
const key_free_memory = 2 * mib

// The tree's offsets have 32 bits, so it couldn't use more than this.
const max_useful_memory = 8192 * mib

// What one item of each of the tree's lists takes. A child also needs room to be sorted.
const span_bytes = 12
const child_bytes = 24 + 8
const open_bytes = 32

// What it takes to put each child in a run of an ordered section back in its place.
const reorder_bytes = 2 * 32 + 48

// What it takes to list one piece of a batch of output, and find the chain that it's in.
const gather_bytes = 2 * 16 + 2 * 32 + 20

// How many copies of the longest key there can be outside the tree and the merge, with spare
// capacity. A comparison has as many again of its own.
const key_copies = 16

// What it takes to sort one of a comparison's records, beside its key.
const record_bytes = 40 + 8

// A comparison has seven spills, two outliners' input, two outlines' windows and four readers.
const compare_buffers = 15

// More cores than this would only wait for the one that merges.
pub const max_workers = 8

// A worker's tree is small enough to stay in its core's cache, unless a long key needs more.
const worker_text = 512 * kib

// A stripe is a little over `size` bytes, and its end is looked for in the `window` after those.
pub data StripeLimits { workers: Size, tree: Capacity, size: Size, window: Size }

pub data Budget {
  stripes: StripeLimits,
  tree: Capacity,
  merge: MergeLimits,
  stitch: StitchLimits,
  max_run: Size,      // the most children in a run that's written from the tree
  max_part: Size,     // the most of one line that's handled at once, which has to include its key
  buffer_size: Size,  // for writing a temporary file
}

pub fn Budget.of(memory: Int) -> Budget {
  require memory >= min_memory

  // The shares never add up to more than the user allowed, whether or not there are workers. The
  // process may keep memory that's been freed, so no pass counts on having another's.
  claim fixed_memory + tree_bytes(result.tree) + other_bytes(result) <= memory
  claim result.stripes.workers * worker_bytes(result) <= memory - fixed_memory - other_bytes(result)

  // The limit on a key is the one in README.md, so it's also larger than a byte-order mark.
  claim result.max_part == (min(memory, 8 << 30) - (2 << 20)) / 256
  claim result.max_part >= 8 << 10 > syntax.byte_order_mark.size

  // Once half of a tree has been cleared, any part of a line fits, and so does its offset.
  claim result.max_part <= result.tree.text / 2 and result.tree.text < 1 << 32
  claim result.max_part <= result.stripes.tree.text / 2 and result.stripes.tree.text < 1 << 32

  // A merge can always hold two of the longest records.
  claim 2 * (result.max_part + records.head_size + merge.cursor_overhead) <= result.merge.memory

  // The last pass always has room for some output.
  claim result.stitch.size >= 4 << 10 and result.stitch.pieces > 0

  share = (spare_memory(memory) - key_copies * key_limit(memory)) / 16
  Budget.of_share(memory, share, count_workers(memory, share))
}

// Both exports are sorted, one after the other, and then compared.
pub data CompareBudget { sort: Budget, limits: CompareLimits }

pub fn CompareBudget.of(memory: Int) -> CompareBudget {
  require memory >= min_memory

  // On one core, the second sort asks for the same lists that the first has freed. Workers' cores
  // keep what they've freed, so with those, each sort has to have its own share.
  claim if result.sort.stripes.workers == 0 {
    fixed_memory + tree_bytes(result.sort.tree) + other_bytes(result.sort) + compare_bytes(result)
      <= memory
  } else {
    reading =
      max(tree_bytes(result.sort.tree), result.sort.stripes.workers * worker_bytes(result.sort))
    fixed_memory + 2 * (reading + other_bytes(result.sort)) + compare_bytes(result) <= memory
  }

  // The limit on a key is the same as for a sort, and the sorts have room for what they need.
  claim result.sort.max_part == Budget.of(memory).max_part
  claim result.sort.max_part <= result.sort.tree.text / 2 and result.sort.tree.text < 1 << 32
  claim result.sort.max_part <= result.sort.stripes.tree.text / 2
    and result.sort.stripes.tree.text < 1 << 32
  claim 2 * (result.sort.max_part + records.head_size + merge.cursor_overhead)
    <= result.sort.merge.memory
  claim result.sort.stitch.size >= 4 << 10 and result.sort.stitch.pieces > 0

  // Pairing can hold the longest key, and merge two of the longest records.
  claim pairing.order_key_size <= result.sort.max_part <= result.limits.records.text < 1 << 31
  claim 2 * (result.sort.max_part + records.head_size + merge.cursor_overhead)
    <= result.limits.records.merge.memory
  claim result.limits.records.count > 0 and result.limits.buffer_size >= 4 << 10

  // A sort takes 16 shares and its keys, and the comparison takes 8 and its keys.
  keys = key_copies * key_limit(memory)
  parallel_share = (spare_memory(memory) - 3 * keys) / (2 * 16 + 8)
  workers = count_workers(memory, parallel_share)
  share = if workers > 1 { parallel_share } else { (spare_memory(memory) - 2 * keys) / (16 + 8) }
  buffer_size = min(share / (16 * kib), 32) * 4 * kib
  merge = MergeLimits { memory: share, min_buffer: 4 * kib, max_buffer: min(buffer_size, 16 * kib) }
  CompareBudget {
    sort: Budget.of_share(memory, share, if workers > 1 { workers } else { 0 }),
    limits: CompareLimits {
      buffer_size,
      records: RecordLimits { text: share, count: share / record_bytes, merge },
    },
  }
}

fn spare_memory(memory: Int) -> Int { min(memory, max_useful_memory) - fixed_memory }

fn key_limit(memory: Int) -> Int { (min(memory, max_useful_memory) - key_free_memory) / 256 }

fn spill_buffer_size(memory: Int) -> Size {
  if memory < 12 * mib { 16 * kib } else { 128 * kib }
}

fn worker_text_size(memory: Int) -> Size { max(worker_text, 2 * key_limit(memory)) }

fn count_workers(memory: Int, share: Size) -> Size {
  per_worker =
    5 * worker_text_size(memory) / 2 + 3 * spill_buffer_size(memory) + 3 * key_limit(memory)
  min(10 * share / per_worker, max_workers)
}

// A sort that takes 16 times `share`, beside its copies of a key.
fn Budget.of_share(memory: Int, share: Size, workers: Size) -> Budget {
  (text, buffer_size) = (worker_text_size(memory), spill_buffer_size(memory))
  Budget {
    stripes: StripeLimits {
      workers,
      tree: Capacity { text, spans: text / 32, children: text / 32, open: text / 256 },
      size: 2 * mib,
      window: 32 * kib,
    },
    tree: Capacity {
      text: 5 * share,
      spans: share / span_bytes * 3 / 2,
      children: 3 * share / child_bytes,
      open: share / open_bytes / 2,
    },
    merge: MergeLimits { memory: share, min_buffer: 4 * kib, max_buffer: 16 * kib },
    stitch: stitch_limits(2 * (share - buffer_size), max(workers, 1)),
    max_run: 2 * share / reorder_bytes,
    max_part: key_limit(memory),
    buffer_size,
  }
}

// Batches are whole pages, and as large as there's room for, up to the size where that stops
// helping. A core's lists of pieces take less than two more of them.
fn stitch_limits(memory: Size, cores: Size) -> StitchLimits {
  require 1 <= cores <= max_workers

  batches = if cores > 1 { 7 * cores + 1 } else { 4 }
  size = min(memory / batches / (4 * kib), 64) * 4 * kib
  StitchLimits { size, pieces: size / 64, buffer_size: 16 * kib, page_size: 512 }
}

// Whether a file of this size should be sorted in stripes, which always spills it.
pub fn Budget.suits_stripes(self, size: Size) -> Bool { @stripes.workers > 0 and size > @tree.text }

spec fn tree_bytes(tree: Capacity) -> Int {
  tree.text + tree.spans * span_bytes + tree.children * child_bytes + tree.open * open_bytes
}

// A worker has a buffer for each of its files, and a few copies of a key.
spec fn worker_bytes(budget: Budget) -> Int {
  tree_bytes(budget.stripes.tree) + 3 * budget.buffer_size + 3 * budget.max_part
}

spec fn other_bytes(budget: Budget) -> Int {
  2 * budget.merge.memory
    + budget.max_run * reorder_bytes
    + budget.max_part * key_copies
    + 2 * budget.buffer_size
    + stitch_bytes(budget.stitch, max(budget.stripes.workers, 1))
}

spec fn compare_bytes(budget: CompareBudget) -> Int {
  records = budget.limits.records
  records.text
    + records.count * record_bytes
    + 2 * records.merge.memory
    + budget.sort.max_part * key_copies
    + compare_buffers * max(budget.limits.buffer_size, records.merge.max_buffer)
}

// Each core gathers through a scratch buffer. If there are several, each may also be four batches
// ahead of the one that's being written.
spec fn stitch_bytes(limits: StitchLimits, cores: Int) -> Int {
  ahead = if cores > 1 { 4 * cores } else { 0 }
  (cores + ahead + 1) * limits.size + cores * limits.pieces * gather_bytes
}
