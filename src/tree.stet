// The sections that are in memory. Their text stays where it was read, in the input's order.
// It's divided into spans, and sorting a section only changes which span follows which.
import ./keys { Collation, Keyed, Place, Ranking }
import ./lines { Lines }
import ./syntax { Key, Mistake, Order }

// What an entry or a section is sorted by. The key's offsets count from its first comment.
pub data Label { key: Key, line: Int }

// `offset` is the size of the comments above the key's line.
pub inline fn Label.new(key: Key, offset: Size, line: Int) -> Label {
  Label { key: Key { start: offset + key.start, end: offset + key.end }, line }
}

// An entry, or a section's opening or closing line, with the comments above it.
data Span { start: u32, end: u32, next: u32 }

// An entry or a section. Its spans are those from `first` to `last`. Sorting only rearranges the
// ones between, since a section's brackets stay where they are.
pub type Node { key_start: u32, key_end: u32, first: u32, last: u32, pub readonly line: Int }

pub Node is Keyed {
  fn place(self) -> Place { Place { start: @key_start, end: @key_end, line: @line } }
}

// A section that's still being read. Its node has just its opening span so far.
pub type Open { pub readonly node: Node, pub readonly order: Order, first_child: u32 }

// How many bytes of text a tree may hold, and how many items in each of its lists.
pub data Capacity { text: Size, spans: Size, children: Size, open: Size }

// One line may end the entry above it, and also open or close a section.
const max_items_per_line = 2

pub type Tree {
  capacity: Capacity,
  input: Lines,
  pending_start: u32 = 0,  // the text from here on is in no span yet
  text_end: u32 = 0,       // and from here on it hasn't been added
  spans: List<Span> = [],
  pub readonly children: List<Node> = [],  // those of the outermost open section come first
  pub readonly open: List<Open> = [],
  ranking: Ranking,  // see `sort_children`
}

// The lists never grow, since that would hold an old and a new copy at once. Memory that's reserved
// costs nothing until it's used.
pub fn Tree.new(capacity: Capacity, max_part: Size, collation: Collation) -> Tree {
  input = Lines.new(capacity.text, max_part)
  var tree = Tree { capacity, input, ranking: Ranking.new(capacity.children, collation) }
  tree.spans.reserve_exact(capacity.spans)
  tree.children.reserve_exact(capacity.children)
  tree.open.reserve_exact(capacity.open)
  tree
}

// Empties the tree. See `Lines.restart`.
pub fn Tree.restart(edit self, is_file_start: Bool) {
  @input.restart(is_file_start)
  (@pending_start, @text_end) = (0, 0)
  @spans.clear()
  @children.clear()
  @open.clear()
}

pub fn Tree.has_room_for_text(self) -> Bool { not @input.is_full() }

pub fn Tree.has_room_for_line(self) -> Bool {
  @spans.size + max_items_per_line <= @capacity.spans
    and @children.size + max_items_per_line <= @capacity.children
    and @open.size + max_items_per_line <= @capacity.open
}

pub fn Tree.pending(self) -> [u8] { @input.text[@pending_start..@text_end] }

pub fn Tree.key(self, node: Node) -> [u8] { @input.text[node.key_start..node.key_end] }

// See `Lines.read`.
pub fn Tree.read<E>(edit self, source: fn(edit [u8]) -> Size fails E) -> Bool {
  @input.read(source)
}

// Goes on to the next line, and returns false if more has to be read first. Whatever came before
// that line is added to the pending text. It fails as `Lines.next` does.
pub fn Tree.next_line(edit self) -> Bool {
  start = @input.next()
  @text_end = u32(start else @input.at)
  start is not none
}

// See `Lines.find_flaw`. The tree can only be restarted after this.
pub fn Tree.find_flaw<E>(edit self, source: fn(edit [u8]) -> Size fails E) -> Mistake? {
  @input.find_flaw(source)
}

// Returns the line that `next_line` found, or the start of it if it's long.
pub fn Tree.line(self) -> [u8] { @input.line(@text_end) }

// The line is pending until it's dropped, or a call says which entry or section it belongs to.
pub fn Tree.add_line(edit self) { @text_end = u32(@input.at) }

pub fn Tree.drop_pending(edit self) { @pending_start = @text_end }

// Leaves out the end of the pending text, until `release` is called with the same size.
pub fn Tree.hold_back(edit self, size: Size) {
  require size <= @pending().size

  @text_end -= u32(size)
}

pub fn Tree.release(edit self, size: Size) { @text_end += u32(size) }

pub fn Tree.add_entry(edit self, label: Label) {
  node = @new_node(label)
  @children.push(node)
}

// Adds the coming lines for as long as they're entries, further lines or comments, and returns how
// many that was. `entry` is the one that's pending, if any, and `line` is the last line's number.
// This is where most of a file is read, and it does just what the general calls would.
pub simd fn Tree.add_common_lines(edit self, edit entry: Label?, line: Int) -> Size {
  room = min(@capacity.spans - @spans.size, @capacity.children - @children.size)
  ends = @input.coming_ends().first_items(max(room - max_items_per_line, 0))
  text = @input.text[..]
  max_size = min(@input.max_part, syntax.head_size)
  var count = 0, start = @text_end, pending_start = @pending_start
  var has_entry = entry is not none
  var label = entry else Label { key: Key { start: 0, end: 0 }, line }
  for end in ends {
    head = text[start..Int(start) + syntax.head_size]
    kind = syntax.classify_common(head, min(Int(end - start), max_size))
    if kind is :other or (kind is :continuation and not has_entry) { break }
    if kind is not :continuation and has_entry {
      span = u32(@spans.size)
      @spans.push(Span { start: pending_start, end: start, next: span + 1 })
      @children.push(Node.new(label, pending_start, span))
      (pending_start, has_entry) = (start, false)
    }

    count += 1
    if kind is :entry(key) {
      (label, has_entry) = (Label.new(key, start - pending_start, line + count), true)
    }

    start = end
  }

  entry = if has_entry { label } else { none }
  (@pending_start, @text_end) = (pending_start, start)
  @input.skip(count)
  count
}

pub fn Tree.open_section(edit self, label: Label, order: Order) {
  node = @new_node(label)
  @open.push(Open { node, order, first_child: u32(@children.size) })
}

// Sorts the innermost open section, and makes it a child of the one around it. `found` is given
// each duplicate's key, its line, and the line where that key first was.
pub fn Tree.close_section<E>(edit self, found: fn([u8], Int, Int) fails E) {
  section = @open.pop() else panic("no section is open")
  last = @end_span()

  // An ordered section's children are sorted too, but only to find its duplicates.
  @sort_children(section.first_child, @children.size)
  children = @children[section.first_child..]
  if @ranking.has_duplicates { @report_duplicates(children, found) }
  if section.order is :sorted {
    link(edit @spans, section.node.first, children, @ranking, last)
  }

  @children.truncate(section.first_child)
  @children.push(Node { ..section.node, last })
}

// Makes the children follow one another in the order of their ranks, between a section's brackets.
inline fn link(edit spans: [Span], opener: u32, children: [Node], ranking: Ranking, closer: u32) {
  proved require ranking.lists_once(children.size)

  // The opener leads to the first child, each child to the next, and the last to the closer.
  claim if end_apart(opener, children) {
    every rank in 0..children.size + 1 {
      spans.get(span_before(opener, children, ranking, rank))?.next
        == if rank < children.size { children[ranking.item_at(rank)].first } else { closer }
    }
  }

  // No span's text changes, and nor does any link inside a child.
  claim every at in 0..spans.size {
    spans[at].start == (old spans)[at].start and spans[at].end == (old spans)[at].end
  }

  claim every at in 0..spans.size {
    spans[at] == (old spans)[at] or at == opener or any child in children { child.last == at }
  }

  var previous = opener
  for rank in 0..children.size {
    invariant previous == span_before(opener, children, ranking, rank)
    invariant if end_apart(opener, children) {
      every done in 0..rank {
        spans.get(span_before(opener, children, ranking, done))?.next
          == children[ranking.item_at(done)].first
      }
    }

    child = children[ranking.index(rank)]
    spans[previous].next = child.first
    previous = child.last
  }

  spans[previous].next = closer
}

// No two of these end with the same span.
spec fn end_apart(opener: u32, children: [Node]) -> Bool {
  every at in 0..children.size {
    children[at].last != opener
      and every other in 0..at { children[other].last != children[at].last }
  }
}

spec fn span_before(opener: u32, children: [Node], ranking: Ranking, rank: Int) -> u32 {
  if rank <= 0 { opener } else { children.get(ranking.item_at(rank - 1))?.last else 0 }
}

// Keys are sorted by the tree's collation, and equal ones keep their order. The children stay where
// they are, and `sorted_child` gives the result.
pub fn Tree.sort_children(edit self, start: Size, end: Size) {
  // allow(slow-guard): one pass over the children is little beside sorting them.
  @ranking.sort(@input.text, @children[start..end])
}

// `start` is the one that `sort_children` was last given.
pub inline fn Tree.sorted_child(self, start: Size, rank: Size) -> Node {
  @children[start + @ranking.index(rank)]
}

// Sorted children are scattered over the tree, so a loop over them asks for each some way ahead.
pub inline fn Tree.prefetch_after(self, start: Size, end: Size, rank: Size) {
  if start + rank + 32 >= end { return }
  @children.prefetch(start + @ranking.index(rank + 32))
  child = @sorted_child(start, rank + 16)
  @spans.prefetch(child.first)
  @input.text.prefetch(child.key_start)
  @input.text.prefetch(Int(child.key_start) + 64)
}

fn Tree.report_duplicates<E>(self, children: [Node], found: fn([u8], Int, Int) fails E) {
  var first = children[@ranking.index(0)]
  for rank in 1..children.size {
    child = children[@ranking.index(rank)]
    if @key(child) == @key(first) {
      found(@key(child), child.line, first.line)
    } else {
      first = child
    }
  }
}

// The text that `each_range` and a node's `place` refer to. It ends with `lines.text_padding`.
pub fn Tree.text(self) -> [u8] { @input.text }

// Says where all of a node's text is, in its final order.
pub inline fn Tree.each_range<E>(self, node: Node, add: fn(Size, Size) fails E) {
  var at = node.first
  loop {
    span = @spans[at]
    add(span.start, span.end)
    if at == node.last { return }
    at = span.next
  }
}

// Passes on all of a node's text, in its final order.
pub fn Tree.each_text<E>(self, node: Node, add: fn([u8]) fails E) {
  @each_range(node, (start, end) => add(@input.text[start..end]))
}

// A section is oversized once it takes up over half of any of the tree's capacities. Those around
// it are larger still, so this counts from the outermost.
pub fn Tree.count_oversized(self) -> Size {
  var count = 0
  while count < @open.size and @is_oversized(count) { count += 1 }
  count
}

fn Tree.is_oversized(self, depth: Size) -> Bool {
  section = @open[depth]
  @text_end - @spans[section.node.first].start > @capacity.text / 2
    or @spans.size - section.node.first > @capacity.spans / 2
    or @children.size - section.first_child > @capacity.children / 2
    or @open.size - depth > @capacity.open / 2
}

pub fn Tree.is_pending_oversized(self) -> Bool { @pending().size > @capacity.text / 2 }

// Returns how many of the children are outside the open section at this depth. Past the innermost,
// that's all of them.
pub fn Tree.children_outside(self, depth: Size) -> Size {
  if depth < @open.size { @open[depth].first_child } else { @children.size }
}

// Drops everything that comes before the open section at this depth, or else before the pending
// text.
pub fn Tree.drop_outside(edit self, depth: Size) {
  spans = u32(if depth < @open.size { @open[depth].node.first } else { @spans.size })
  children = u32(@children_outside(depth))
  @spans.remove_range(0, spans)
  @children.remove_range(0, children)
  @open.remove_range(0, depth)
  @move_down(0, spans, children)
}

// Makes room to read more, by moving the text down over whatever has been dropped.
pub fn Tree.compact_text(edit self) {
  dropped = @spans.first()?.start else @pending_start
  @input.drop_first(dropped)
  @move_down(dropped, 0, 0)
}

fn Tree.move_down(edit self, text: u32, spans: u32, children: u32) {
  @pending_start -= text
  @text_end -= text
  for edit span in @spans {
    span = Span { start: span.start - text, end: span.end - text, next: span.next - spans }
  }

  for edit child in @children { child.move_down(text, spans) }
  for edit section in @open {
    section.node.move_down(text, spans)
    section.first_child -= children
  }
}

fn Node.move_down(edit self, text: u32, spans: u32) {
  @key_start -= text
  @key_end -= text
  @first -= spans
  @last -= spans
}

fn Tree.new_node(edit self, label: Label) -> Node {
  start = @pending_start
  Node.new(label, start, @end_span())
}

inline fn Node.new(label: Label, start: u32, span: u32) -> Node {
  key_start = u32(start + label.key.start)
  key_end = u32(start + label.key.end)
  Node { key_start, key_end, first: span, last: span, line: label.line }
}

fn Tree.end_span(edit self) -> u32 {
  index = u32(@spans.size)
  @spans.push(Span { start: @pending_start, end: @text_end, next: index + 1 })
  @pending_start = @text_end
  index
}
