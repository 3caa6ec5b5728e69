# Notes

## Open questions
None.

## Rules that must always hold
1. No entry is lost, repeated or changed, and each keeps its parent and its comments.
2. Exports that differ only in order sort to the same file, but an ordered section keeps its sequence.
3. Every duplicate key is kept, and I'm told about it.
4. Sorting the output again, in the same order, changes nothing.
5. One `--memory` covers a whole sort or comparison, however wide, deep or long the sections, paths
   and texts are. Every budget that has room for the longest key gives the same output or report.
6. Only oversized sections go to disk, and deep text isn't copied again at every level.
7. A run never damages my files, or passes off part of a result as the whole. If a line is refused,
   nothing is printed or saved, even when `-o` names that file. A report is never saved over an
   export, nor a sort in place over a change made during the run, except as README.md says.
8. A zero byte, or lines that end in CR alone, get a file refused whatever the budget and the cores,
   and whether it's read from a file or a pipe.
9. A comparison reports every difference that counts exactly once, and nothing else, so sorting either
   export first never changes the report.
10. With `--natural`, at the top and in each `{` section, a smaller number comes before a larger one
    where the keys are otherwise alike.

## Other rules
### Duplicates
- A repeated key is a duplicate in an ordered section too, and so are an entry and a section with the
  same key. Sections with the same key aren't merged.
- Duplicates keep the input's order, so two exports that list them differently still differ.
- Each repeat of a key gets one line on standard error, with line numbers from the input. A section's
  duplicates are listed when it closes, by key, which with `--natural` is in that order. A key is
  shown up to its 200th byte.
- If the duplicates can't be listed, the output is still complete, but the exit code is 2.

### Lines
- A byte-order mark stays at the top, and so do blank lines that have a `!` line below them. A key
  that starts with such a mark is refused.
- Each line keeps its own ending, LF or CR LF. A last line with none is ended like the one before it.
- A line with a zero byte is refused for that, whatever else is wrong with it, unless its key is over
  the limit.
- A file whose lines end in CR alone is refused at line 1. It gets another message only if it has a
  zero byte, its key is over the limit, or it's nothing but a closing bracket.
- Text isn't otherwise checked for being UTF-8, and keys aren't normalized or folded to one case.
- Nothing may follow a section's bracket on its line, not even a comment.
- The limit on a key also applies to a section's whole opening or closing line, and to a blank line.

### Files and memory
- A run that's killed while it saves may leave a hidden file beside the output, which the next save
  removes.
- Moving a file, changing its permissions or giving it another link counts as changing it. Removing
  it or one of its links only counts in a sort in place.
- Standard input is sorted from where the reading stands, so a sort in place drops what came before.
  A file that's given as `/dev/stdin` is opened anew, which on Linux is from its start.
- A `--memory` above 8G acts as 8G.

### Comparing
- A comparison reads all of OLD before it opens FILE, and doesn't read FILE if OLD is refused.
- A CR that's the file's very last byte is a line ending, as it is once sorted.
- Kinds have no say in which repeats meet. So if OLD has an entry and then a section with one key, and
  FILE has just the section, both are removed and the section is added.
- A report has keys and texts byte for byte, with nothing escaped.
- `/dev/stdin` counts as standard input, and one pipe can't be both exports.
- `-o` can't name the file that standard input is redirected from, if that's an export.
