# Reviews

## 2027-01-07, at aa36049
### What was tried
- About 9,000 generated pairs of exports against a separate model, for the output, the duplicates, the
  refused line, a second sort and `--compare`. About 450 were large enough to spill. They had both
  orders, budgets from 4M to 1G, files and pipes, mixed endings, odd keys, huge texts and damage. The
  only differences were three files with a blank line over the limit, which are rightly refused.
- The 1.9 GB export from slow/load.py at 4M to 8G, and the same export twice in one file.
- Time and peak memory on 15 wide, deep, sorted or repetitive shapes, and on keys near the limit at 14
  budgets. No run went over its budget.
- Links, FIFOs, closed streams, a full device, a pipe into itself, kills during a save, two runs at
  once, and files that were cut, rewritten or replaced during a run.

No file that stayed unchanged during the run got a wrong answer.

### Bugs, worst first
Each of the first two starts from `seq 6000000 | sed 's/.*/k& = old/' > f`.

**1. A change goes unnoticed if standard input is a file that's open for writing too, or partly read.**
That's how a script passes on Python's `open(name, "r+")`, or a file whose first line it has read.

    echo 'fresh = new' > g
    nestsort -m 4M -o f <> f & sleep 0.2; mv g f; wait $!

- Right: exit code 2, and f keeps `fresh = new`, as it does with `< f`. README.md says that the input
  isn't replaced "if another program has changed it meanwhile", and NOTES.md excepts only a pipe.
- Seen: exit code 0 and no message. The old export was saved over the new one, which is lost.
  `{ read x; nestsort -m 4M -o f; } < f` does the same.
- Also seen, with `nestsort -m 4M <> f > out` and f cut to its first 3,000,000 lines meanwhile: exit
  code 0 and half of the entries. A file that's rewritten meanwhile gives a mix of both versions, with
  0. NOTES.md says that "a file that changes while it's read fails the run with 2".

**2. A rewrite that keeps the size and the modification time goes unnoticed if the file also gains a
hard link,** as from a backup. It takes both during one run, so it should be rare.

    sed s/old/new/ f > g; touch -r f g
    nestsort -m 4M f -o f & sleep 0.2
    ln f backup; dd if=g of=f bs=1M conv=notrunc; touch -r g f; wait $!

- Right: exit code 2, and f keeps its 6,000,000 new texts, as it does without the `ln`. README.md says
  that such a file "isn't saved over, even if its modification time is put back".
- Seen: exit code 0 and no message. f was saved with 3,610,013 old texts, 2,389,986 new ones and one
  that's neither.

**3. A 200 MB file of long keys that start alike takes 11 minutes.** The keys are well within the
limit, though a real export is unlikely to have them.

    seq 0 39999 | shuf | sed "s/.*/$(printf '7%.0s' $(seq 5000))& = x/" > f
    nestsort --natural f > out

- Right: seconds. The same file gives the same output in 22 s from a pipe, and in 21 s with `-m 200M`.
- Seen: 10 min 50 s, with other runs on the machine for part of that time. Without `--natural` it takes
  30 s, against 1 s from a pipe. 100,000 keys that share 2,500 letters take 25 s, against 1 s.

### Known gaps that could hurt, for the owner to decide
README.md or NOTES.md names each of these, and an earlier ticket settled the first two.
- **A pipe whose writer fails can empty a file.** `cat missing | nestsort -o f` leaves f with no bytes,
  and exits with 0. An export that's cut in its last text, as in `a = Goodb`, is sorted as if whole.
- **One LF hides lines that end in CR alone, and a comparison then misses changes.**
  `! Game\rquit = Quit\ropen = Open\r\n` and `! Game\rquit = Leave\r\n` each count as just a header,
  so `--compare` prints nothing and exits with 0.
- **`cat f | nestsort --compare old -o f` saves the report over f,** exits with 3, and the export is lost.

### Small things
- The `=` and the spaces before it count toward the limit on a key, which README.md doesn't say. At 4M,
  where it gives 8K, a key of 8,191 bytes is accepted before `=x`, and refused before ` = x`.
