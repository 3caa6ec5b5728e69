// Reads a translation file piece by piece, and then gives it back in order.
import ./budget { Budget }
import ./gather
import ./oversized { Oversized }
import ./syntax { Key, Mistake, Order }
import ./tree { Label, Tree }

pub data BadLine { line: Int, mistake: Mistake }

// What the text that was read last will belong to.
type Pending =
  | header                                // the top of the file
  | comments                              // whatever comes next. There may be none so far
  | entry(Label)                          // this entry, which may still be continued
  | long_entry(key: List<u8>, line: Int)  // the same, once its line has left the tree

// The whole file is treated as one sorted section, which its header opens.
const file_label = Label { key: Key { start: 0, end: 0 }, line: 0 }

// The open sections are those in `oversized`, and then those in `tree`. `depth` leaves out the
// file.
pub type Sorter {
  tree: Tree,
  oversized: Oversized,
  pending: Pending = :header,
  line: Int = 0,
  depth: Int = 0,
}

pub fn Sorter.new(budget: Budget) -> Sorter {
  tree = Tree.new(budget.tree, budget.max_part)
  Sorter { tree, oversized: Oversized.new(budget) }
}

// Reads the whole input. `source` fills the start of a buffer and says how much, which is 0 only at
// the end.
pub fn Sorter.read<E>(edit self, source: fn(edit [u8]) -> Size fails E) {
  loop {
    if not @tree.has_room_for_text() {
      @make_room()
      @tree.compact_text()
    }

    has_more = @tree.read(source)
    @add_lines()
    if not has_more { return }
  }
}

fn Sorter.add_lines(edit self) {
  loop {
    @add_common_lines()
    if not @tree.has_room_for_line() { @make_room() }
    if not @tree.next_line() { return }
    @line += 1
    @add_line() catch Mistake(mistake) { fail BadLine { line: @line, mistake } }
  }
}

fn Sorter.add_common_lines(edit self) {
  if @oversized.has_pending() { return }
  var entry: Label? = match @pending {
    :entry(label) => copy label
    :comments => none
    :header | :long_entry(_, _) => return
  }

  @line += @tree.add_common_lines(edit entry, @line)
  @pending = if entry is some(label) { :entry(label) } else { :comments }
}

fn Sorter.add_line(edit self) {
  kind = syntax.classify(@tree.line())
  match kind {
    :header => if @pending is not :header { fail Mistake.stray_header }
    :continuation => if @pending is not :entry(_) | :long_entry(_, _) {
      fail Mistake.stray_continuation
    }
    :blank => if @pending is not :header { @end_pending() }
    :comment | :entry(_) | :opener(_, _) | :closer(_) => @end_pending()
  }

  offset = @tree.pending().size
  @tree.add_line()
  match kind {
    :header | :continuation | :blank | :comment => {}
    :entry(key) => @pending = :entry(Label.new(key, offset, @line))
    :opener(key, order) => {
      @open_section(Label.new(key, offset, @line), order)
      @depth += 1
    }
    :closer(order) => @close_section(order)
  }
}

// Ends the header or an entry. Comments go on waiting for what they describe.
fn Sorter.end_pending(edit self) {
  match @pending {
    :header => @open_section(file_label, :sorted)
    :entry(label) if not @oversized.has_pending() => @tree.add_entry(label)
    :entry(label) => @add_long_entry(@pending_key(label), label.line)
    :long_entry(key, line) => @add_long_entry(key, line)
    :comments => {}
  }

  @pending = :comments
}

fn Sorter.pending_key(self, label: Label) -> List<u8> {
  copy @tree.pending()[label.key.start..label.key.end]
}

fn Sorter.add_long_entry(edit self, key: [u8], line: Int) {
  text = @oversized.end_pending(edit @tree)
  @oversized.add_stored_child(key, line, :text(text))
}

fn Sorter.open_section(edit self, label: Label, order: Order) {
  if not @oversized.has_pending() { return @tree.open_section(label, order) }

  // Its comments alone have made it oversized.
  key = @pending_key(label)
  top = @oversized.end_pending(edit @tree)
  @oversized.open_section(key, label.line, order, top)
}

fn Sorter.close_section(edit self, order: Order) {
  if @depth == 0 { fail Mistake.stray_closer }
  if order != @innermost().order { fail Mistake.wrong_closer }
  @depth -= 1
  if @tree.open.is_empty() { @oversized.close_section(edit @tree) } else { @tree.close_section() }
}

data Opening { line: Int, order: Order }

fn Sorter.innermost(self) -> Opening {
  if @tree.open.last() is some(open) { return Opening { line: open.node.line, order: open.order } }
  section = @oversized.innermost else panic("the file itself is open")
  Opening { line: section.line, order: section.order }
}

// This leaves the tree at most half full, so it's a while before it's needed again.
fn Sorter.make_room(edit self) {
  @oversized.take_from(edit @tree)
  if not @tree.is_pending_oversized() { return }
  if @pending is :entry(label) { @pending = :long_entry(@pending_key(label), label.line) }
  @oversized.store_pending(edit @tree)
}

// Nothing is passed to `add` unless the whole input was well formed.
pub fn Sorter.finish<E>(edit self, add: fn([u8]) fails E) {
  @end_pending()
  if @depth > 0 {
    fail BadLine { line: @innermost().line, mistake: :never_closed }
  }

  if @tree.open.is_empty() {
    var stitcher = @oversized.finish(edit @tree)
    while stitcher.next_batch() is some(batch) { add(gather.gather(batch)) }
    return
  }

  @tree.close_section()
  @tree.each_text(@tree.children[0], add)
}
