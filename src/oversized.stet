// The open sections that have outgrown the tree. They're always the outermost ones, and what's
// still in the tree is inside the innermost of them. Only that one's details are in memory.
//
// It never touches text. Its piles and blocks go in the `index` that it's given.
import bytes { Bytes }
import ./blocks { Piece, Stitcher }
import ./budget { Budget }
import ./duplicates { Duplicates }
import ./events { Event }
import ./keys { Collation }
import ./merge { Merger }
import ./records { Record }
import ./runs { Run, Runs }
import ./spill { Extent, Pile, Spill }
import ./syntax { BadLine, Order }

// An ordered section's children are added to its `top` as they come. Its runs are only merged to
// find the duplicates.
pub type Section {
  key: List<u8>,
  pub readonly line: Int,
  order: Order,
  top: Piece,  // its comments and its opening line
  runs: Runs = Runs.new(),
}

Section is Bytes

pub type Oversized {
  budget: Budget,
  merger: Merger,
  pub readonly innermost: Section? = none,
  outer: Pile<Section> = Pile.new(),
  whole_file: Extent? = none,  // its block, once it has ended
}

pub fn Oversized.new(budget: Budget, collation: Collation) -> Oversized {
  Oversized { budget, merger: Merger.new(budget.merge, collation) }
}

pub fn Oversized.handle(edit self, edit index: Spill, event: Event) {
  match event {
    :opened(key, line, order, top) => {
      if @innermost.take() is some(parent) { @outer.push(edit index, parent) }
      @innermost = Section { key, line, order, top: :text(top) }
    }
    :run(run, longest) => @add_run(edit index, run, longest)
    :closed(line, order, bottom) => {
      section = @pop(index)
      syntax.check_closer(section.line, section.order, line, order)

      // From here on, the section is only handled as a reference.
      piece = Piece.block(@merge(edit index, section, bottom))
      start = index.end()
      size =
        records.add_lone_record(edit index, Record { key: section.key, line: section.line, piece })
      @add_run(edit index, Run { records: index.since(start) }, size)
    }
    :ended(bottom) => {
      section = @pop(index)
      if section.line != syntax.file_line {
        fail BadLine { line: section.line, mistake: :never_closed }
      }

      @whole_file = @merge(edit index, section, bottom)
    }
    :duplicate(key, line, first_line) => Duplicates.found(key, line, first_line)
  }
}

pub fn Oversized.stitcher(self, take index: Spill) -> Stitcher {
  Stitcher.new(index, @whole_file else panic("the file has ended"), @budget.stitch)
}

fn Oversized.pop(edit self, index: Spill) -> Section {
  outer = @outer.pop(index)
  replace(edit @innermost, outer) else panic("the file itself is open")
}

fn Oversized.add_run(edit self, edit index: Spill, run: Run, longest: Size) {
  edit section = @innermost else panic("a child has a parent")
  section.runs.add(edit index, run, longest)
  if section.order is :ordered {
    start = index.end()
    blocks.add_piece(edit index, section.top)
    runs.add_pieces_by_line(edit index, run.records, @budget.merge.max_buffer)
    section.top = :block(index.since(start))
  }
}

// Makes a block of the section's pieces in their final order, and reports its duplicates.
fn Oversized.merge(edit self, edit index: Spill, section: Section, bottom: Extent) -> Extent {
  @merger.start(edit index, section.runs)
  start = index.end()
  blocks.add_piece(edit index, section.top)
  @merger.finish(edit index, section.order)
  blocks.add_piece(edit index, :text(bottom))
  index.since(start)
}
