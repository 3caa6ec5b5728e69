# Notes

## Open questions
None.

## Rules that must always hold
1. No entry is lost, repeated or changed, and each keeps its parent and its comments.
2. Exports that differ only in order sort to the same file, but an ordered section keeps its sequence.
3. Every duplicate key is kept, and I'm told about it.
4. Sorting the output again, in the same order, changes nothing.
5. The command stays within its memory budget, and the budget never changes the output.
6. Only oversized sections go to disk, and deep text isn't copied again at every level.
7. A run that fails never damages my file, or passes off part of a result as the whole. A file
   that's refused is left exactly as it was, even when `-o` names it.
8. A zero byte, or lines that end in CR alone, get a file refused whatever the budget and the cores,
   and whether it's read from a file or a pipe.
9. A comparison reports every difference that counts exactly once, and nothing else.
10. One `--memory` covers the whole comparison, however wide, deep or long the sections, paths and
    texts are, and never changes the report.
11. Sorting either export first never changes the report.
12. A report is never saved over an export, and there's none if a line of either is refused.
13. With `--natural`, at the top and in each `{` section, a smaller number comes before a larger one
    where the keys are otherwise alike.
14. Without `--natural`, keys are in order of their bytes, and the option costs no time.
15. A sort in place never saves over a change that was made during the run, except as README.md says.

## Other rules
- A repeated key is reported in an ordered section too.
- Duplicates keep the input's order, so two exports that list them differently still differ.
- An entry and a section with the same key are duplicates. Sections with the same key aren't merged.
- With `--natural`, keys that differ only in leading zeros are still different keys. They aren't
  duplicates, and a comparison doesn't pair them. Zeros only count once all else has tied, so `a1x`
  comes before `a01y`.
- Each repeat of a key gets one line on standard error, with line numbers from the input. A section's
  duplicates are listed when it closes, by key, which with `--natural` is in that order. A key is
  shown up to its 200th byte.
- If the duplicates can't be reported, the output is still complete, but the exit code is 2.
- A blank line between the header and the first key moves with that key.
- A byte-order mark stays at the top, and so do blank lines that have a `!` line below them. A key
  that starts with such a mark is refused.
- Each line keeps its own ending, LF or CR LF. A last line with none is ended like the one before it.
- A line with a zero byte is refused for that, whatever else is wrong with it, unless its key is over
  the limit.
- A file whose lines end in CR alone is refused at line 1. It gets another message only if it has a
  zero byte, its key is over the limit, or it's nothing but a closing bracket.
- Text isn't otherwise checked for being UTF-8, and keys aren't normalized or folded to one case.
- Nothing may follow a section's bracket on its line, not even a comment.
- A key that's too long for the budget is refused, though a larger budget may accept it. Every budget
  that accepts a file gives the same output.
- The limit on a key also applies to a section's whole opening or closing line, and to a blank line.
- A run that's killed while it saves may leave a hidden file beside the output, which the next save
  removes.
- A file that changes while it's read fails the run with 2, and moving it, changing its permissions or
  giving it another link counts. One that's only replaced by a rename, or loses a link, is sorted as it
  was when it was opened.
- A sort in place fails with 2, and saves nothing, if the file has been changed, replaced or removed
  by the time the result is ready, or has gained or lost a link. `cat f | nestsort -o f` doesn't count
  as one.
- Standard input is sorted from where the reading stands, so a sort in place drops what came before.
  A file that's given as `/dev/stdin` is opened anew, which on Linux is from its start.
- A `--memory` above 8G acts as 8G.
- A comparison reads all of OLD before it opens FILE, and doesn't read FILE if OLD is refused.
- In a comparison, a CR that's the file's very last byte is a line ending, as it is once sorted.
- Repeats of a key are paired by their places, whatever their kinds. So if OLD has an entry and then
  a section with one key, and FILE has just the section, both are removed and the section is added.
- A report has keys and texts byte for byte, with nothing escaped.
- In a comparison, `/dev/stdin` counts as standard input, and one pipe can't be both exports.
- `-o` can't name the file that standard input is redirected from, if that's an export.
  `cat f | nestsort --compare old -o f` can't be noticed, and saves the report over f.
