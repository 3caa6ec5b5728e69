// Reads a translation file piece by piece, and then gives it back in order.
import ./lines { Cutter, Part }
import ./syntax { Key, Mistake, Order }
import ./tree { Label, Tree }

pub data BadLine { line: Int, mistake: Mistake }

// What the text that was read last will belong to.
type Pending =
  | header        // the top of the file
  | comments      // whatever comes next. There may be none so far
  | entry(Label)  // this entry, which may still be continued

// The whole file is treated as one sorted section, which its header opens.
const file_label = Label { key: Key { start: 0, end: 0 }, line: 0 }

pub type Sorter { cutter: Cutter, builder: Builder }

type Builder { tree: Tree, pending: Pending = :header, line: Int = 0, depth: Int = 0 }

pub fn Sorter.new() -> Sorter {
  capacity = tree.Capacity { text: 1 << 20, spans: 1 << 16, children: 1 << 16, open: 1 << 10 }
  Sorter { cutter: Cutter.new(1 << 20), builder: Builder { tree: Tree.new(capacity) } }
}

pub fn Sorter.feed(edit self, chunk: [u8]) {
  @cutter.feed(chunk, (part, bytes) => @builder.add_part(part, bytes))
}

// Nothing is passed to `add` unless the whole input was well formed.
pub fn Sorter.finish<E>(edit self, add: fn([u8]) fails E) {
  @cutter.finish((part, bytes) => @builder.add_part(part, bytes))
  @builder.finish(add)
}

fn Builder.add_part(edit self, part: Part, bytes: [u8]) {
  match part {
    :mark | :rest => @tree.add_text(bytes)
    :start => {
      @line += 1
      @add_line(bytes) catch Mistake(mistake) { fail BadLine { line: @line, mistake } }
    }
  }
}

fn Builder.add_line(edit self, bytes: [u8]) {
  kind = syntax.classify(bytes)
  match kind {
    :header => if @pending is not :header { fail Mistake.stray_header }
    :continuation => if @pending is not :entry(_) { fail Mistake.stray_continuation }
    :blank => if @pending is not :header { @end_pending() }
    :comment | :entry(_) | :opener(_, _) | :closer(_) => @end_pending()
  }

  offset = @tree.pending().size
  @tree.add_text(bytes)
  match kind {
    :header | :continuation | :blank | :comment => {}
    :entry(key) => @pending = :entry(@label(key, offset))
    :opener(key, order) => {
      @tree.open_section(@label(key, offset), order)
      @depth += 1
    }
    :closer(order) => @close_section(order)
  }
}

fn Builder.label(self, key: Key, offset: Size) -> Label {
  Label { key: Key { start: offset + key.start, end: offset + key.end }, line: @line }
}

// Ends the header or an entry. Comments go on waiting for what they describe.
fn Builder.end_pending(edit self) {
  match @pending {
    :header => @tree.open_section(file_label, :sorted)
    :entry(label) => @tree.add_entry(label)
    :comments => {}
  }

  @pending = :comments
}

fn Builder.close_section(edit self, order: Order) {
  if @depth == 0 { fail Mistake.stray_closer }
  if order != @innermost().order { fail Mistake.wrong_closer }
  @depth -= 1
  @tree.close_section()
}

fn Builder.innermost(self) -> tree.Open { @tree.open.last() else panic("no section is open") }

fn Builder.finish<E>(edit self, add: fn([u8]) fails E) {
  @end_pending()
  if @depth > 0 {
    fail BadLine { line: @innermost().node.line, mistake: :never_closed }
  }

  @tree.close_section()
  @tree.each_text(@tree.children[0], add)
}
