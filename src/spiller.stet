// Moves what has outgrown the tree to the temporary files, and says what it has moved.
import ./blocks { Piece }
import ./events { Event }
import ./keys { Keyed }
import ./lines
import ./oversized { Oversized }
import ./records { Record }
import ./runs { Run }
import ./spill { Extent, Spill }
import ./syntax { Order }
import ./tree { Node, Tree }

// A worker logs its events for later, from the address `start` on.
pub type Listener = direct(Oversized) | logged(log: Spill, start: Int)

pub type Spiller {
  text: Spill,
  index: Spill,  // everything but text
  max_run: Size,
  pub readonly listener: Listener,
  pending_start: Int? = none,  // see `store_pending`
}

pub fn Spiller.new(
  take text: Spill,
  take index: Spill,
  max_run: Size,
  take listener: Listener,
) -> Spiller {
  Spiller { text, index, max_run, listener }
}

pub fn Spiller.tell(edit self, event: Event) {
  match edit @listener {
    :direct(oversized) => oversized.handle(edit @index, event)
    :logged(log, _) => event.add_to(edit log)
  }
}

// Lets other cores read all that has been spilled, and returns the events logged since last time.
pub fn Spiller.flush(edit self) -> Extent {
  @text.flush()
  @index.flush()
  @pending_start = none
  match edit @listener {
    :direct(_) => panic("only a worker has a log")
    :logged(log, start) => {
      log.flush()
      log.since(replace(edit start, log.end()))
    }
  }
}

// Takes over the tree's outermost `count` sections, and the finished children outside the rest.
pub fn Spiller.take_from(edit self, edit tree: Tree, count: Size) {
  @add_children(edit tree, 0, tree.children_outside(0))
  for depth in 0..count {
    section = tree.open[depth]
    top = store_node(edit @text, tree, section.node)
    @tell(:opened(tree.key(section.node), section.node.line, section.order, top))
    @add_children(edit tree, tree.children_outside(depth), tree.children_outside(depth + 1))
  }

  tree.drop_outside(count)
}

// Writes some of the tree's children as runs of the innermost section. Their text is sorted even if
// that's an ordered one, so the spiller needn't know.
fn Spiller.add_children(edit self, edit tree: Tree, start: Size, end: Size) {
  var first = start
  while first < end {
    last = min(first + @max_run, end)
    tree.sort_children(first, last)
    run_start = @index.end()
    longest = store_children(edit @text, edit @index, tree, first, last)
    @tell(:run(Run { records: @index.since(run_start) }, longest))
    first = last
  }
}

// Returns the size of the longest record.
simd fn store_children(
  edit text: Spill,
  edit index: Spill,
  tree: Tree,
  start: Size,
  end: Size,
) -> Size {
  var longest = 0
  for rank in 0..end - start {
    tree.prefetch_after(start, end, rank)
    child = tree.sorted_child(start, rank)
    piece = Piece.text(store_node(edit text, tree, child))
    longest = max(longest, records.add_record(edit index, tree.text(), child.place(), piece))
  }

  longest
}

inline fn store_node(edit spill: Spill, tree: Tree, node: Node) -> Extent {
  start = spill.end()
  tree.each_range(node, (from, to) => spill.add_range<lines.text_padding>(tree.text(), from, to))
  spill.since(start)
}

// Adds an entry whose text is the pending text, as a run by itself.
pub fn Spiller.add_long_entry(edit self, edit tree: Tree, key: [u8], line: Int) {
  piece = Piece.text(@end_pending(edit tree))
  start = @index.end()
  size = records.add_lone_record(edit @index, Record { key, line, piece })
  @tell(:run(Run { records: @index.since(start) }, size))
}

// The tree has the section's last children, and its closing line as the pending text.
pub fn Spiller.close_section(edit self, edit tree: Tree, line: Int, order: Order) {
  @take_from(edit tree, 0)
  bottom = @end_pending(edit tree)
  @tell(:closed(line, order, bottom))
}

// Takes all that the tree has left at the end of the file.
pub fn Spiller.end_file(edit self, edit tree: Tree) {
  @take_from(edit tree, tree.open.size)
  bottom = @end_pending(edit tree)
  @tell(:ended(bottom))
  @text.flush()
}

pub fn Spiller.into_stitcher(take self) -> blocks.Stitcher {
  :direct(oversized) = @listener else panic("a worker doesn't see the whole file")
  oversized.stitcher(take @index)
}

// Moves the tree's pending text to the end of an extent, which grows until `end_pending`. That's
// how one entry, or its comments, can be larger than the budget. The tree has nothing else by then,
// so no other text is spilled meanwhile.
pub fn Spiller.store_pending(edit self, edit tree: Tree) {
  require tree.open.is_empty(), tree.children.is_empty()

  @pending_start = @pending_start else @text.end()
  @text.add(tree.pending())
  tree.drop_pending()
}

pub fn Spiller.has_pending(self) -> Bool { @pending_start is not none }

// Returns where the pending text now is, apart from its last `leaving` bytes, which stay pending.
pub fn Spiller.end_pending(edit self, edit tree: Tree, leaving: Size = 0) -> Extent {
  @store_pending(edit tree)
  start = @pending_start.take() else panic("it was just set")
  end = @text.end() - leaving
  if leaving > 0 { @pending_start = end }
  Extent { start, end }
}
