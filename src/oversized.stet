// The open sections that have outgrown the tree. They're always the outermost ones, and what's
// still in the tree is inside the innermost of them. Only that one's details are in memory.
import bytes { Bytes }
import ./blocks { Piece, Stitcher }
import ./budget { Budget }
import ./duplicates { Duplicates }
import ./runs { Merge, Record, Runs }
import ./spill { Extent, Pile, Spill }
import ./syntax { Order }
import ./tree { Node, Tree }

// An ordered section's children are added to its `top` as they come. Its runs have just their keys,
// to find the duplicates.
pub type Section {
  key: List<u8>,
  pub readonly line: Int,
  pub readonly order: Order,
  top: Extent,  // the block with its comments and its opening line
  runs: Runs = Runs.new(),
}

Section is Bytes

pub type Oversized {
  budget: Budget,
  spill: Spill,
  pub readonly innermost: Section? = none,
  outer: Pile<Section> = Pile.new(),
  pending_start: Int? = none,  // see `store_pending`
}

pub fn Oversized.new(budget: Budget, temp_folder: Path) -> Oversized {
  Oversized { budget, spill: Spill.new(temp_folder, budget.buffer_size) }
}

pub fn Oversized.spilled_bytes(self) -> Int { @spill.size() }

// Takes over the tree's oversized sections, and the finished children of those that it had already.
pub fn Oversized.take_from(edit self, edit tree: Tree) {
  count = tree.count_oversized()
  @add_children(edit tree, 0, tree.children_outside(0))
  for depth in 0..count {
    section = tree.open[depth]
    top = store_node(edit @spill, tree, section.node)
    @open_section(tree.key(section.node), section.node.line, section.order, top)
    @add_children(edit tree, tree.children_outside(depth), tree.children_outside(depth + 1))
  }

  tree.drop_outside(count)
}

pub fn Oversized.open_section(edit self, key: [u8], line: Int, order: Order, top: Extent) {
  if @innermost.take() is some(parent) { @outer.push(edit @spill, parent) }
  @innermost = Section { key, line, order, top }
}

// Writes some of the tree's children as a run of the innermost section.
fn Oversized.add_children(edit self, edit tree: Tree, start: Size, end: Size) {
  if start == end { return }
  edit section = @innermost else panic("a child has a parent")
  if section.order is :kept {
    section.extend_top(edit @spill, tree, tree.children[start..end])
  }

  tree.sort_children(start, end)

  // Nothing may interrupt a run, so the large children are stored ahead of it.
  var stored = Deque<Extent>(), text = List<u8>()
  if section.order is :sorted {
    for rank in 0..end - start {
      tree.prefetch_after(start, end, rank)
      child = tree.sorted_child(start, rank)
      if tree.text_size(child) > @budget.max_inline {
        stored.push_back(store_node(edit @spill, tree, child))
      }
    }
  }

  run_start = @spill.size()
  for rank in 0..end - start {
    tree.prefetch_after(start, end, rank)
    child = tree.sorted_child(start, rank)
    text.clear()
    piece: Piece = if section.order is :kept {
      :text("")
    } else if tree.text_size(child) > @budget.max_inline {
      :reference(stored.pop_front() else panic("it was stored above"))
    } else {
      tree.each_text(child, part => text.extend(part))
      :text(text)
    }

    section.runs.add_record(edit @spill, Record { key: tree.key(child), line: child.line, piece })
  }

  section.runs.end_run(edit @spill, run_start)
}

fn Section.extend_top(edit self, edit spill: Spill, tree: Tree, children: [Node]) {
  start = spill.size()
  blocks.add_piece(edit spill, :reference(@top))
  blocks.start_text(edit spill, children.sum(child => tree.text_size(child)))
  for child in children { tree.each_text(child, part => spill.add(part)) }
  @top = spill.since(start)
}

fn store_node(edit spill: Spill, tree: Tree, node: Node) -> Extent {
  start = spill.size()
  blocks.start_text(edit spill, tree.text_size(node))
  tree.each_text(node, part => spill.add(part))
  spill.since(start)
}

// Adds a child that's already in the spill file, as a run by itself.
pub fn Oversized.add_stored_child(edit self, key: [u8], line: Int, block: Extent) {
  edit section = @innermost else panic("a child has a parent")
  var piece = Piece.reference(block)
  if section.order is :kept {
    start = @spill.size()
    blocks.add_piece(edit @spill, :reference(section.top))
    blocks.add_piece(edit @spill, piece)
    section.top = @spill.since(start)
    piece = :text("")
  }

  run_start = @spill.size()
  section.runs.add_record(edit @spill, Record { key, line, piece })
  section.runs.end_run(edit @spill, run_start)
}

// Merges the innermost section into one block. From then on, it's only handled as a reference.
// The tree has its last children, and its closing line as the pending text.
pub fn Oversized.close_section(edit self, edit tree: Tree) {
  var ending = @end_innermost(edit tree)
  start = @spill.size()
  ending.each_piece(edit @spill, (edit spill, piece) => blocks.add_piece(edit spill, piece))
  @add_stored_child(ending.section.key, ending.section.line, @spill.since(start))
}

// Closes the outermost section, whose merge goes straight to the output.
pub fn Oversized.finish<E>(edit self, edit tree: Tree, add: fn([u8]) fails E) {
  var ending = @end_innermost(edit tree)
  var stitcher = Stitcher.new(@budget.buffer_size, @budget.page_size)
  ending.each_piece(edit @spill, (edit spill, piece) => stitcher.stitch(edit spill, piece, add))
}

// A section that has been read to its end. `bottom` has its last comments and its closing line.
type Ending { section: Section, merge: Merge, bottom: Extent }

fn Oversized.end_innermost(edit self, edit tree: Tree) -> Ending {
  @take_from(edit tree)
  bottom = @end_pending(edit tree)
  section = replace(edit @innermost, @outer.pop(@spill)) else panic("no section is open")
  merge = section.runs.start_merge(edit @spill, @budget.merge)
  Ending { section, merge, bottom }
}

// Moves the tree's pending text to the end of a block, which grows until `end_pending`. That's how
// one entry, or its comments, can be larger than the budget. The tree has nothing else by then, so
// nothing else is added to the spill file meanwhile.
pub fn Oversized.store_pending(edit self, edit tree: Tree) {
  require tree.open.is_empty(), tree.children.is_empty()

  @pending_start = @pending_start else @spill.size()
  blocks.add_piece(edit @spill, :text(tree.pending()))
  tree.drop_pending()
}

pub fn Oversized.has_pending(self) -> Bool { @pending_start is not none }

// Returns a block with all of the pending text.
pub fn Oversized.end_pending(edit self, edit tree: Tree) -> Extent {
  @store_pending(edit tree)
  @spill.since(@pending_start.take() else panic("it was just set"))
}

// Gives the section's pieces in their final order, and reports its duplicates on the way.
fn Ending.each_piece<E>(edit self, edit spill: Spill, handle: fn(edit Spill, Piece) fails E) {
  handle(edit spill, :reference(@section.top))
  order = @section.order
  var last_key = List<u8>(), first_line = 0  // No key is empty.
  @merge.each_record(edit spill, (edit file, record) => {
    if record.key == last_key {
      Duplicates.found(record.key, record.line, first_line)
    } else {
      last_key.clear()
      last_key.extend(record.key)
      first_line = record.line
    }

    if order is :sorted { handle(edit file, record.piece) }
  })

  handle(edit spill, :reference(@bottom))
}
