// Writes the result.
import ./blocks { Stitcher }
import ./gather
import ./tree { Tree }

// A file that was well formed, and has been sorted. In a tree, it's the only child.
pub type Sorted = in_memory(Tree) | spilled(Stitcher)

pub fn Sorted.each_text<E>(edit self, add: fn([u8]) fails E) {
  match edit self {
    :in_memory(tree) => tree.each_text(tree.children[0], add)
    :spilled(stitcher) => while stitcher.next_batch() is some(batch) { add(gather.gather(batch)) }
  }
}
