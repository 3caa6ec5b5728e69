// Reads a translation file piece by piece, and then gives it back in order.
import ./budget { Budget }
import ./keys { Collation }
import ./output { Sorted }
import ./oversized { Oversized }
import ./spill { Extent, Spill }
import ./spiller { Spiller }
import ./syntax { BadLine, Key, Mistake, Order }
import ./tree { Label, Tree }

// What the text that was read last will belong to. Blank lines are only part of the header if more
// of it follows them.
type Pending =
  | header(blank_size: Size)              // the top of the file, and then this many blank bytes
  | comments                              // whatever comes next. There may be none so far
  | entry(Label)                          // this entry, which may still be continued
  | long_entry(key: List<u8>, line: Int)  // the same, once its line has left the tree

// The file's header opens the outermost section.
const file_label = Label { key: Key { start: 0, end: 0 }, line: syntax.file_line }

// How many of the `TempFiles` may be used. Each worker has its own, since the system takes writes
// to one file in turns.
pub const file_count = 1 + files_per_worker * budget.max_workers

const files_per_worker = 3

// The open sections are those that `spiller` has taken, and then those in `tree`.
pub type Sorter {
  tree: Tree,
  spiller: Spiller,
  pending: Pending = :header(0),
  pub readonly line: Int = 0,
}

pub fn Sorter.new(budget: Budget, collation: Collation) -> Sorter {
  (index, text) = (Spill.new(0, budget.buffer_size), Spill.new(1, budget.buffer_size))
  Sorter {
    tree: Tree.new(budget.tree, budget.max_part, collation),
    spiller: Spiller.new(text, index, budget.max_run, :direct(Oversized.new(budget, collation))),
  }
}

// The file that a worker's runs are in, which isn't needed once they've been merged.
pub fn run_file(worker: Size) -> Int { 1 + files_per_worker * worker + 1 }

// A sorter for stripes (see stripes.stet).
pub fn Sorter.new_worker(budget: Budget, collation: Collation, number: Size) -> Sorter {
  first_file = 1 + files_per_worker * number
  text = Spill.new(first_file, budget.buffer_size)
  index = Spill.new(run_file(number), budget.buffer_size)
  log = Spill.new(first_file + 2, budget.buffer_size)
  start = log.end()
  Sorter {
    tree: Tree.new(budget.stripes.tree, budget.max_part, collation),
    spiller: Spiller.new(text, index, budget.max_run, :logged(log, start)),
  }
}

pub fn Sorter.start_stripe(edit self, is_first: Bool) {
  @tree.restart(is_first)
  @pending = if is_first { :header(0) } else { :comments }
  @line = 0
}

// Spills all that's left. Returns false if the stripe ends in comments that belong to the next,
// which means that the file has changed since it was cut.
pub fn Sorter.end_stripe(edit self, is_last: Bool) -> Bool {
  @end_pending()
  if is_last {
    @spiller.end_file(edit @tree)
  } else {
    @spiller.take_from(edit @tree, @tree.open.size)
  }

  @tree.pending().is_empty() and not @spiller.has_pending()
}

// See `Spiller.flush`.
pub fn Sorter.flush(edit self) -> Extent { @spiller.flush() }

// Reads the whole input. `source` fills the start of a buffer and says how much, which is 0 only at
// the end.
pub fn Sorter.read<E>(edit self, source: fn(edit [u8]) -> Size fails E) {
  loop {
    if not @tree.has_room_for_text() {
      @make_room()
      @tree.compact_text()
    }

    has_more = @tree.read(source)
    @add_lines() catch Mistake(mistake) {
      // A flaw anywhere in the line wins over its other mistakes, except for a key that's too long.
      flaw = if mistake is :long_key { none } else { @tree.find_flaw(source) }
      fail BadLine { line: @line, mistake: flaw else mistake }
    }

    if not has_more { return }
  }
}

fn Sorter.add_lines(edit self) {
  loop {
    @add_common_lines()
    if not @tree.has_room_for_line() { @make_room() }
    if not @tree.next_line() { return }
    @line += 1
    @add_line()
  }
}

fn Sorter.add_common_lines(edit self) {
  if @spiller.has_pending() { return }
  var entry: Label? = match @pending {
    :entry(label) => copy label
    :comments => none
    :header(_) | :long_entry(_, _) => return
  }

  @line += @tree.add_common_lines(edit entry, @line)
  @pending = if entry is some(label) { :entry(label) } else { :comments }
}

fn Sorter.add_line(edit self) {
  kind = syntax.classify(@tree.line())
  match kind {
    :header => if @pending is :header(_) {
      @pending = :header(0)
    } else {
      fail Mistake.stray_header
    }
    :continuation => if @pending is not :entry(_) | :long_entry(_, _) {
      fail Mistake.stray_continuation
    }
    :blank => if @pending is :header(blank_size) {
      @pending = :header(blank_size + @tree.line().size)
    } else {
      @end_pending()
    }
    :comment | :entry(_) | :opener(_, _) | :closer(_) => @end_pending()
  }

  offset = @tree.pending().size
  @tree.add_line()
  match kind {
    :header | :continuation | :blank | :comment => {}
    :entry(key) => @pending = :entry(Label.new(key, offset, @line))
    :opener(key, order) => @open_section(Label.new(key, offset, @line), order)
    :closer(order) => @close_section(order)
  }
}

// Ends the header or an entry. Comments go on waiting for what they describe.
fn Sorter.end_pending(edit self) {
  match @pending {
    :header(blank_size) => @open_file(blank_size)
    :entry(label) if not @spiller.has_pending() => @tree.add_entry(label)
    :entry(label) => @spiller.add_long_entry(edit @tree, @pending_key(label), label.line)
    :long_entry(key, line) => @spiller.add_long_entry(edit @tree, key, line)
    :comments => {}
  }

  @pending = :comments
}

// The blank lines below the header stay pending, as the first of the comments. Any part of them may
// have been spilled along with it.
fn Sorter.open_file(edit self, blank_size: Size) {
  in_tree = min(blank_size, @tree.pending().size)
  @tree.hold_back(in_tree)
  if @spiller.has_pending() {
    top = @spiller.end_pending(edit @tree, leaving: blank_size - in_tree)
    @spiller.tell(:opened("", syntax.file_line, :sorted, top))
  } else {
    @tree.open_section(file_label, :sorted)
  }

  @tree.release(in_tree)
}

fn Sorter.pending_key(self, label: Label) -> List<u8> {
  copy @tree.pending()[label.key.start..label.key.end]
}

fn Sorter.open_section(edit self, label: Label, order: Order) {
  if not @spiller.has_pending() { return @tree.open_section(label, order) }

  // Its comments alone have made it oversized.
  key = @pending_key(label)
  top = @spiller.end_pending(edit @tree)
  @spiller.tell(:opened(key, label.line, order, top))
}

fn Sorter.close_section(edit self, order: Order) {
  section = @tree.open.last() else return @spiller.close_section(edit @tree, @line, order)
  syntax.check_closer(section.node.line, section.order, @line, order)
  @close_in_tree()
}

fn Sorter.close_in_tree(edit self) {
  @tree.close_section((key, line, first_line) => @spiller.tell(:duplicate(key, line, first_line)))
}

// This leaves the tree at most half full, so it's a while before it's needed again.
fn Sorter.make_room(edit self) {
  @spiller.take_from(edit @tree, @tree.count_oversized())
  if not @tree.is_pending_oversized() { return }
  if @pending is :entry(label) { @pending = :long_entry(@pending_key(label), label.line) }
  @spiller.store_pending(edit @tree)
}

pub fn Sorter.finish(take self) -> Sorted {
  @end_pending()
  if @tree.open.last() is some(section) {
    line = section.node.line
    if line != syntax.file_line { fail BadLine { line, mistake: :never_closed } }
    @close_in_tree()
    return :in_memory(take @tree)
  }

  @spiller.end_file(edit @tree)
  :spilled((take @spiller).into_stitcher())
}
