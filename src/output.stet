// Writes the result.
import cores
import file_changes { Writer }
import io
import ./blocks { Stitcher }
import ./gather { Buffers }
import ./outline { Outliner }
import ./sorter
import ./spill
import ./tree { Tree }
import ./watch { Watch }

// A file that was well formed, and has been sorted. In a tree, it's the only child.
pub type Sorted = in_memory(Tree) | spilled(Stitcher)

// Does what `io.save_or_print` would. That can only be written from one core, so in the usual cases
// this does without it, and one core writes while the others gather. If `out` is the input itself,
// `in_place` is the watch on it, which has the last word on whether it's replaced.
pub fn Sorted.save_or_print(take self, out: Path?, in_place: Watch?) {
  if out is some(path) {
    if in_place is not none or (self is :spilled(_) and is_plain_file_or_missing(path)) {
      return @save(path, in_place)
    }
  }

  match take self {
    :spilled(stitcher) if out is none => { _ = stitch(stitcher, :standard_output) }
    other => {
      var sorted = other
      io.save_or_print(out, add => sorted.each_text(add))
    }
  }
}

fn Sorted.save(take self, path: Path, in_place: Watch?) {
  var rest: Sorted? = self
  file_changes.save_by_writer(path, (edit writer) => {
    (rest.take() else panic("it's saved once")).write(edit writer)
    if in_place is some(watch) { watch.check_before_replacing(edit writer, path) }
  })
}

fn Sorted.write(take self, edit writer: Writer) {
  match take self {
    :in_memory(tree) => tree.each_text(tree.children[0], text => writer.add(text))
    :spilled(stitcher) => {
      :file(written) = stitch(stitcher, :file(writer.take())) else panic("it was a file")
      writer = written
    }
  }
}

pub fn Sorted.each_text<E>(edit self, add: fn([u8]) fails E) {
  match edit self {
    :in_memory(tree) => tree.each_text(tree.children[0], add)
    :spilled(stitcher) => while stitcher.next_batch() is some(batch) {
      text = gather.gather(batch)
      add(text)
      Buffers.give_back(text)
    }
  }
}

// Gives all of the result to the outliner. The sort's temporary files are then free for another.
pub fn Sorted.outline(take self, take outliner: Outliner) -> Outliner {
  match take self {
    :in_memory(tree) => tree.each_text(tree.children[0], text => outliner.add(text))
    :spilled(stitcher) => {
      :outline(filled) = stitch(stitcher, :outline(outliner)) else panic("it was an outline")
      outliner = filled
    }
  }

  outliner
}

// If the name can't be looked at, `io.save_or_print` is left to say why.
fn is_plain_file_or_missing(path: Path) -> Bool {
  stat = io.stat_no_follow(path) catch _ { return false }
  stat is not some(found) or found.kind is :file
}

type Sink = standard_output | file(Writer) | outline(Outliner)

fn Sink.add(edit self, take text: List<u8>) {
  match edit self {
    :standard_output => io.with_stdout(add => add(text))
    :file(writer) => writer.add(text)
    :outline(outliner) => outliner.add(text)
  }

  Buffers.give_back(text)
}

fn stitch(take stitcher: Stitcher, take sink: Sink) -> Sink {
  (written, _) = cores.fold_stream(
    stitcher,
    Stitcher.next_batch,
    :in_order,
    sink,
    batch => gather.gather(batch),
    Sink.add,
  )

  spill.discard(List.filled_by(sorter.file_count, number => number))
  written
}
