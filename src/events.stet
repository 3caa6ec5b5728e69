// What the reader of some input has to say about the sections that it couldn't finish in memory.
// The extents are in the temporary files.
import ./spill { Extent }
import ./syntax { Order }

pub type Event =
  | opened(key: [u8], line: Int, order: Order, top: Extent)  // with its comments and opening line
  | run(records: Extent, longest: Size)                      // children of the innermost section
  | closed(line: Int, order: Order, bottom: Extent)          // with its last comments and bracket
  | ended(bottom: Extent)                                    // the file's last comments
  | duplicate(key: [u8], line: Int, first_line: Int)         // in a section that was finished
