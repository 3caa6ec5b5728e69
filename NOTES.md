# Notes

## Open questions
None.

## Rules that must always hold
1. No entry is lost, repeated or changed, and each keeps its parent and its comments.
2. Exports that differ only in order sort to the same file, but an ordered section keeps its sequence.
3. Every duplicate key is kept, and I'm told about it.
4. Sorting the output again changes nothing.
5. The command stays within its memory budget, and the budget never changes the output.
6. Only oversized sections go to disk, and deep text isn't copied again at every level.
7. A run that fails never damages my file, or passes off part of a result as the whole. A file
   that's refused is left exactly as it was, even when `-o` names it.
8. A zero byte, or lines that end in CR alone, get a file refused whatever the budget and the cores,
   and whether it's read from a file or a pipe.

## Other rules
- A repeated key is reported in an ordered section too.
- Duplicates keep the input's order, so two exports that list them differently still differ.
- An entry and a section with the same key are duplicates. Sections with the same key aren't merged.
- Each repeat of a key gets one line in the report, with line numbers from the input. A section's
  duplicates are listed when it closes, by key. A key is shown up to its 200th byte.
- If the report can't be written, the output is still complete, but the exit code is 2.
- A blank line between the header and the first key moves with that key.
- A byte-order mark stays at the top, and so do blank lines that have a `!` line below them. A key
  that starts with such a mark is refused.
- Each line keeps its own ending, LF or CR LF. A last line with none is ended like the one before it.
- A line with a zero byte is refused for that, whatever else is wrong with it, unless its key is over
  the limit.
- A file whose lines end in CR alone is refused at line 1. It gets another message only if it has a
  zero byte, its key is over the limit, or it's nothing but a closing bracket.
- Text isn't otherwise checked for being UTF-8, and keys aren't normalized or folded to one case.
- Nothing may follow a section's bracket on its line, not even a comment.
- A key that's too long for the budget is refused, though a larger budget may accept it. Every budget
  that accepts a file gives the same output.
- The limit on a key also applies to a section's whole opening or closing line, and to a blank line.
- A run that's killed while it saves may leave a hidden file beside the output, which the next save
  removes.
- A file that changes while it's read fails the run with 2, and moving it or changing its permissions
  counts. One that's replaced by a rename is sorted as it was when it was opened.
- A sort in place fails with 2, and saves nothing, if the file has been changed, replaced or removed
  by the time the result is ready. `cat f | nestsort -o f` doesn't count as one.
- A `--memory` above 8G acts as 8G.
