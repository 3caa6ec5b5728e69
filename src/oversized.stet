// The open sections that have outgrown the tree. They're always the outermost ones, and what's
// still in the tree is inside the innermost of them. Only that one's details are in memory.
import bytes { Bytes }
import ./blocks { Piece, Stitcher }
import ./budget { Budget }
import ./keys { Keyed }
import ./lines
import ./runs { Merger, Record, Runs }
import ./spill { Extent, Pile, Spill }
import ./syntax { Order }
import ./tree { Node, Tree }

// How many of the `TempFiles` it uses.
pub const file_count = 2

// An ordered section's children are added to its `top` as they come. Its runs are only merged to
// find the duplicates.
pub type Section {
  key: List<u8>,
  pub readonly line: Int,
  pub readonly order: Order,
  top: Piece,  // its comments and its opening line
  runs: Runs = Runs.new(),
}

Section is Bytes

pub type Oversized {
  budget: Budget,
  text: Spill,
  index: Spill,  // everything but text: runs, blocks and piles
  merger: Merger,
  pub readonly innermost: Section? = none,
  outer: Pile<Section> = Pile.new(),
  pending_start: Int? = none,  // see `store_pending`
}

pub fn Oversized.new(budget: Budget) -> Oversized {
  Oversized {
    budget,
    text: Spill.new(1, budget.buffer_size),
    index: Spill.new(0, budget.buffer_size),
    merger: Merger.new(budget.merge),
  }
}

// Takes over the tree's oversized sections, and the finished children of those that it had already.
pub fn Oversized.take_from(edit self, edit tree: Tree) {
  count = tree.count_oversized()
  @add_children(edit tree, 0, tree.children_outside(0))
  for depth in 0..count {
    section = tree.open[depth]
    top = store_node(edit @text, tree, section.node)
    @open_section(tree.key(section.node), section.node.line, section.order, top)
    @add_children(edit tree, tree.children_outside(depth), tree.children_outside(depth + 1))
  }

  tree.drop_outside(count)
}

pub fn Oversized.open_section(edit self, key: [u8], line: Int, order: Order, top: Extent) {
  if @innermost.take() is some(parent) { @outer.push(edit @index, parent) }
  @innermost = Section { key, line, order, top: :text(top) }
}

// Writes some of the tree's children as a run of the innermost section.
fn Oversized.add_children(edit self, edit tree: Tree, start: Size, end: Size) {
  if start == end { return }
  tree.sort_children(start, end)
  run_start = @index.end()
  longest = store_children(edit @text, edit @index, tree, start, end)
  @add_run(@index.since(run_start), longest)
}

// Returns the size of the longest record.
simd fn store_children(
  edit text: Spill,
  edit index: Spill,
  tree: Tree,
  start: Size,
  end: Size,
) -> Size {
  var longest = 0
  for rank in 0..end - start {
    tree.prefetch_after(start, end, rank)
    child = tree.sorted_child(start, rank)
    piece = Piece.text(store_node(edit text, tree, child))
    longest = max(longest, runs.add_record(edit index, tree.text(), child.place(), piece))
  }

  longest
}

inline fn store_node(edit spill: Spill, tree: Tree, node: Node) -> Extent {
  start = spill.end()
  tree.each_range(node, (from, to) => spill.add_range<lines.padding>(tree.text(), from, to))
  spill.since(start)
}

// Adds a child that has already been spilled, as a run by itself.
pub fn Oversized.add_stored_child(edit self, key: [u8], line: Int, piece: Piece) {
  start = @index.end()
  size = runs.add_lone_record(edit @index, Record { key, line, piece })
  @add_run(@index.since(start), size)
}

fn Oversized.add_run(edit self, run: Extent, longest: Size) {
  edit section = @innermost else panic("a child has a parent")
  section.runs.add(edit @index, run, longest)
  if section.order is :kept {
    start = @index.end()
    blocks.add_piece(edit @index, section.top)
    runs.add_pieces_by_line(edit @index, run, @budget.merge)
    section.top = :block(@index.since(start))
  }
}

// Merges the innermost section into one block. From then on, it's only handled as a reference.
// The tree has its last children, and its closing line as the pending text.
pub fn Oversized.close_section(edit self, edit tree: Tree) {
  (section, block) = @end_innermost(edit tree)
  @add_stored_child(section.key, section.line, :block(block))
}

// Closes the outermost section, which is the whole file.
pub fn Oversized.finish(edit self, edit tree: Tree) -> Stitcher {
  (_, block) = @end_innermost(edit tree)
  @text.flush()
  Stitcher.new(replace(edit @index, Spill.new(0, 1)), block, @budget.stitch)
}

// Makes a block of the section's pieces in their final order, and reports its duplicates.
fn Oversized.end_innermost(edit self, edit tree: Tree) -> (Section, Extent) {
  @take_from(edit tree)
  bottom = @end_pending(edit tree)
  section = replace(edit @innermost, @outer.pop(@index)) else panic("no section is open")
  @merger.start(edit @index, section.runs)
  start = @index.end()
  blocks.add_piece(edit @index, section.top)
  @merger.finish(edit @index, section.order)
  blocks.add_piece(edit @index, :text(bottom))
  (section, @index.since(start))
}

// Moves the tree's pending text to the end of an extent, which grows until `end_pending`. That's
// how one entry, or its comments, can be larger than the budget. The tree has nothing else by then,
// so no other text is spilled meanwhile.
pub fn Oversized.store_pending(edit self, edit tree: Tree) {
  require tree.open.is_empty(), tree.children.is_empty()

  @pending_start = @pending_start else @text.end()
  @text.add(tree.pending())
  tree.drop_pending()
}

pub fn Oversized.has_pending(self) -> Bool { @pending_start is not none }

// Returns where all of the pending text now is.
pub fn Oversized.end_pending(edit self, edit tree: Tree) -> Extent {
  @store_pending(edit tree)
  @text.since(@pending_start.take() else panic("it was just set"))
}
