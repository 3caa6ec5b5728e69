// Reads a translation file piece by piece, and then gives it back in order.
import ./budget { Budget }
import ./lines { Cutter, Part }
import ./oversized { Oversized }
import ./syntax { Key, Mistake, Order }
import ./tree { Label, Tree }

pub data BadLine { line: Int, mistake: Mistake }

// What the text that was read last will belong to.
type Pending =
  | header                                // the top of the file
  | comments                              // whatever comes next. There may be none so far
  | entry(Label)                          // this entry, which may still be continued
  | long_entry(key: List<u8>, line: Int)  // the same, once its line has left the tree

// The whole file is treated as one sorted section, which its header opens.
const file_label = Label { key: Key { start: 0, end: 0 }, line: 0 }

pub type Sorter { cutter: Cutter, builder: Builder }

// The open sections are those in `oversized`, and then those in `tree`. `depth` leaves out the
// file.
type Builder {
  tree: Tree,
  oversized: Oversized,
  pending: Pending = :header,
  line: Int = 0,
  depth: Int = 0,
}

pub fn Sorter.new(budget: Budget, temp_folder: Path) -> Sorter {
  builder = Builder { tree: Tree.new(budget.tree), oversized: Oversized.new(budget, temp_folder) }
  Sorter { cutter: Cutter.new(budget.max_part), builder }
}

pub fn Sorter.feed(edit self, chunk: [u8]) {
  @cutter.feed(chunk, (part, bytes) => @builder.add_part(part, bytes))
}

// Nothing is passed to `add` unless the whole input was well formed.
pub fn Sorter.finish<E>(edit self, add: fn([u8]) fails E) {
  @cutter.finish((part, bytes) => @builder.add_part(part, bytes))
  @builder.finish(add)
}

fn Builder.add_part(edit self, part: Part, bytes: [u8]) {
  @make_room(bytes.size)
  match part {
    :mark | :rest => @tree.add_text(bytes)
    :start => {
      @line += 1
      @add_line(bytes) catch Mistake(mistake) { fail BadLine { line: @line, mistake } }
    }
  }
}

fn Builder.add_line(edit self, bytes: [u8]) {
  kind = syntax.classify(bytes)
  match kind {
    :header => if @pending is not :header { fail Mistake.stray_header }
    :continuation => if @pending is not :entry(_) | :long_entry(_, _) {
      fail Mistake.stray_continuation
    }
    :blank => if @pending is not :header { @end_pending() }
    :comment | :entry(_) | :opener(_, _) | :closer(_) => @end_pending()
  }

  offset = @tree.pending().size
  @tree.add_text(bytes)
  match kind {
    :header | :continuation | :blank | :comment => {}
    :entry(key) => @pending = :entry(@label(key, offset))
    :opener(key, order) => {
      @open_section(@label(key, offset), order)
      @depth += 1
    }
    :closer(order) => @close_section(order)
  }
}

fn Builder.label(self, key: Key, offset: Size) -> Label {
  Label { key: Key { start: offset + key.start, end: offset + key.end }, line: @line }
}

// Ends the header or an entry. Comments go on waiting for what they describe.
fn Builder.end_pending(edit self) {
  match @pending {
    :header => @open_section(file_label, :sorted)
    :entry(label) if not @oversized.has_pending() => @tree.add_entry(label)
    :entry(label) => @add_long_entry(@pending_key(label), label.line)
    :long_entry(key, line) => @add_long_entry(key, line)
    :comments => {}
  }

  @pending = :comments
}

fn Builder.pending_key(self, label: Label) -> List<u8> {
  copy @tree.pending()[label.key.start..label.key.end]
}

fn Builder.add_long_entry(edit self, key: [u8], line: Int) {
  block = @oversized.end_pending(edit @tree)
  @oversized.add_stored_child(key, line, block)
}

fn Builder.open_section(edit self, label: Label, order: Order) {
  if not @oversized.has_pending() { return @tree.open_section(label, order) }

  // Its comments alone have made it oversized.
  key = @pending_key(label)
  top = @oversized.end_pending(edit @tree)
  @oversized.open_section(key, label.line, order, top)
}

fn Builder.close_section(edit self, order: Order) {
  if @depth == 0 { fail Mistake.stray_closer }
  if order != @innermost().order { fail Mistake.wrong_closer }
  @depth -= 1
  if @tree.open.is_empty() { @oversized.close_section(edit @tree) } else { @tree.close_section() }
}

data Opening { line: Int, order: Order }

fn Builder.innermost(self) -> Opening {
  if @tree.open.last() is some(open) { return Opening { line: open.node.line, order: open.order } }
  section = @oversized.innermost else panic("the file itself is open")
  Opening { line: section.line, order: section.order }
}

// This leaves the tree at most half full, so it's a while before it's needed again.
fn Builder.make_room(edit self, size: Size) {
  if @tree.has_room_for_line(size) { return }
  @oversized.take_from(edit @tree)
  if not @tree.is_pending_oversized() { return }
  if @pending is :entry(label) { @pending = :long_entry(@pending_key(label), label.line) }
  @oversized.store_pending(edit @tree)
}

fn Builder.finish<E>(edit self, add: fn([u8]) fails E) {
  @make_room(0)
  @end_pending()
  if @depth > 0 {
    fail BadLine { line: @innermost().line, mistake: :never_closed }
  }

  if @tree.open.is_empty() { return @oversized.finish(edit @tree, add) }
  @tree.close_section()
  @tree.each_text(@tree.children[0], add)
}
