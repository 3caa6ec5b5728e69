// Writes the result.
import cores
import file_changes { Writer }
import io
import ./blocks { Stitcher }
import ./gather { Buffers }
import ./sorter
import ./spill
import ./tree { Tree }

// A file that was well formed, and has been sorted. In a tree, it's the only child.
pub type Sorted = in_memory(Tree) | spilled(Stitcher)

// Does what `io.save_or_print` would. That can only be written from one core, so in the usual cases
// this does without it, and one core writes while the others gather.
pub fn Sorted.save_or_print(take self, out: Path?) {
  match take self {
    :spilled(stitcher) if out is none => { _ = stitch(stitcher, :standard_output) }
    :spilled(stitcher) if out is some(path) and is_plain_file_or_missing(path) => {
      var rest: Stitcher? = stitcher
      file_changes.save_by_writer(path, (edit writer) => {
        sink = stitch(rest.take() else panic("it's saved once"), :file(writer.take()))
        :file(written) = take sink else panic("it was a file")
        writer = written
      })
    }
    other => {
      var sorted = other
      io.save_or_print(out, add => sorted.each_text(add))
    }
  }
}

pub fn Sorted.each_text<E>(edit self, add: fn([u8]) fails E) {
  match edit self {
    :in_memory(tree) => tree.each_text(tree.children[0], add)
    :spilled(stitcher) => while stitcher.next_batch() is some(batch) {
      text = gather.gather(batch)
      add(text)
      Buffers.give_back(text)
    }
  }
}

// If the name can't be looked at, `io.save_or_print` is left to say why.
fn is_plain_file_or_missing(path: Path) -> Bool {
  stat = io.stat_no_follow(path) catch _ { return false }
  stat is not some(found) or found.kind is :file
}

type Sink = standard_output | file(Writer)

fn Sink.add(edit self, take text: List<u8>) {
  match edit self {
    :standard_output => io.with_stdout(add => add(text))
    :file(writer) => writer.add(text)
  }

  Buffers.give_back(text)
}

fn stitch(take stitcher: Stitcher, take sink: Sink) -> Sink {
  (written, _) = cores.fold_stream(
    stitcher,
    Stitcher.next_batch,
    :in_order,
    sink,
    batch => gather.gather(batch),
    Sink.add,
  )

  spill.discard(List.filled_by(sorter.file_count, number => number))
  written
}
