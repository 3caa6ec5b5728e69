# Reviews

## 2027-01-07, at aa36049
### What was tried
- About 9,000 generated pairs of exports against a separate model, for the output, the duplicates, the
  refused line, a second sort and `--compare`. About 450 were large enough to spill. They had both
  orders, budgets from 4M to 1G, files and pipes, mixed endings, odd keys, huge texts and damage. The
  only differences were three files with a blank line over the limit, which are rightly refused.
- The 1.9 GB export from slow/load.py at 4M to 8G, and the same export twice in one file.
- Time and peak memory on 15 wide, deep, sorted or repetitive shapes, and on keys near the limit at 14
  budgets. No run went over its budget.
- Links, FIFOs, closed streams, a full device, a pipe into itself, kills during a save, two runs at
  once, and files that were cut, rewritten or replaced during a run.

No file that stayed unchanged during the run got a wrong answer.

### Bugs, worst first
Each of the first two starts from `seq 6000000 | sed 's/.*/k& = old/' > f`.

**1. A change goes unnoticed if standard input is a file that's open for writing too, or partly read.**
That's how a script passes on Python's `open(name, "r+")`, or a file whose first line it has read.

    echo 'fresh = new' > g
    nestsort -m 4M -o f <> f & sleep 0.2; mv g f; wait $!

- Right: exit code 2, and f keeps `fresh = new`, as it does with `< f`. README.md says that the input
  isn't replaced "if another program has changed it meanwhile", and NOTES.md excepts only a pipe.
- Seen: exit code 0 and no message. The old export was saved over the new one, which is lost.
  `{ read x; nestsort -m 4M -o f; } < f` does the same.
- Also seen, with `nestsort -m 4M <> f > out` and f cut to its first 3,000,000 lines meanwhile: exit
  code 0 and half of the entries. A file that's rewritten meanwhile gives a mix of both versions, with
  0. NOTES.md says that "a file that changes while it's read fails the run with 2".

**2. A rewrite that keeps the size and the modification time goes unnoticed if the file also gains a
hard link,** as from a backup. It takes both during one run, so it should be rare.

    sed s/old/new/ f > g; touch -r f g
    nestsort -m 4M f -o f & sleep 0.2
    ln f backup; dd if=g of=f bs=1M conv=notrunc; touch -r g f; wait $!

- Right: exit code 2, and f keeps its 6,000,000 new texts, as it does without the `ln`. README.md says
  that such a file "isn't saved over, even if its modification time is put back".
- Seen: exit code 0 and no message. f was saved with 3,610,013 old texts, 2,389,986 new ones and one
  that's neither.

**3. A 200 MB file of long keys that start alike takes 11 minutes.** The keys are well within the
limit, though a real export is unlikely to have them.

    seq 0 39999 | shuf | sed "s/.*/$(printf '7%.0s' $(seq 5000))& = x/" > f
    nestsort --natural f > out

- Right: seconds. The same file gives the same output in 22 s from a pipe, and in 21 s with `-m 200M`.
- Seen: 10 min 50 s, with other runs on the machine for part of that time. Without `--natural` it takes
  30 s, against 1 s from a pipe. 100,000 keys that share 2,500 letters take 25 s, against 1 s.

### Known gaps that could hurt, for the owner to decide
README.md or NOTES.md names each of these, and an earlier ticket settled the first two.
- **A pipe whose writer fails can empty a file.** `cat missing | nestsort -o f` leaves f with no bytes,
  and exits with 0. An export that's cut in its last text, as in `a = Goodb`, is sorted as if whole.
- **One LF hides lines that end in CR alone, and a comparison then misses changes.**
  `! Game\rquit = Quit\ropen = Open\r\n` and `! Game\rquit = Leave\r\n` each count as just a header,
  so `--compare` prints nothing and exits with 0.
- **`cat f | nestsort --compare old -o f` saves the report over f,** exits with 3, and the export is lost.

### Small things
- The `=` and the spaces before it count toward the limit on a key, which README.md doesn't say. At 4M,
  where it gives 8K, a key of 8,191 bytes is accepted before `=x`, and refused before ` = x`.

## 2027-01-07, at 133adab
### What was tried
The code is the same as at aa36049, so the bugs above are still open. This review looked elsewhere.
- About 3,400 generated files of several stripes, with long lines, brackets, comments, CRs and mistakes
  near the cuts. Each gave the same output and messages at four budgets, on 2 to 8 cores, as it did in
  memory. Those that were accepted kept their lines, didn't change in a second sort, and compared as
  equal to their sorted selves.
- One text of 2.3 GB and one of 4.5 GB, sorted and compared, and a file of 4.3 billion lines.
- Peak memory with `STET_CORES` from 1 to 256, on five shapes at 8M to 64M. No run went over its budget.
- Single sections of 1.9 GB, shuffled and already sorted, and 60 million repeats of one key. The slowest
  took 30 s with the default budget, and 48 s at 4M.
- Sockets, a reset connection, a terminal, non-blocking streams, signals, and limits on open files and
  file size. Odd names for files and `$TMPDIR`, and a saved file's owner, mode and attributes.
- Files that were changed during a run by one long write, or through a memory map.

Again, no file that stayed unchanged during the run got a wrong answer.

### Bug
**4. A change that's made through a memory map can go unnoticed, and a mix of two versions is saved.**
The other program has to have written to the same pages shortly before the run, so it should be rare.

    seq 6000000 | sed 's/.*/k& = old/' > f
    python3 - <<'END'
    import mmap, subprocess, time
    f = open("f", "r+b"); m = mmap.mmap(f.fileno(), 0)
    m[5:8] = m[-4:-1] = b"one"; time.sleep(2)
    run = subprocess.Popen("nestsort -m 4M f -o f".split()); time.sleep(0.2)
    m[5:8] = m[-4:-1] = b"two"; m.flush(); m.close(); f.close()
    print(run.wait())
    END
    grep -v old f

- Right: exit code 2, and both texts are `two`, as they are without the line that writes `one`. NOTES.md
  says that "a file that changes while it's read fails the run with 2". README.md excepts only a rewrite
  within one tick of the disk's clock, and these are two seconds apart.
- Seen, on each of four tries: exit code 0 and no message. f was saved with `k1 = one` and
  `k6000000 = two`, so the edit to `k1` is lost.

### Known gaps that could hurt, for the owner to decide
Each follows from a rule in README.md or NOTES.md.
- **Sorting in place while the exporter has paused loses the rest of the export.** After
  `{ echo 'b = 1'; sleep 1; echo 'a = 2'; } > f & sleep 0.2; nestsort f -o f`, both programs succeed,
  and f never gets `a = 2`.
- **A key that starts with `#` is a comment, so a comparison misses its changes.** `#1 = First` against
  `#1 = Winner` prints nothing and exits with 0. So does `!alert = …` on the first line.
- **Blank lines between sections keep two exports from sorting to the same file.** `a {\n}\n\nb {\n}\n`
  and `b {\n}\n\na {\n}\n` still differ once sorted, since the blank line moves with the section below
  it. One below the header does the same. `--compare` isn't affected.

### Small things
- README.md says that a comparison typically needs three times one export's size in `$TMPDIR`. With one
  line added to an ordered section of 267 MB, it took 7 times, and 15 times at 4M. A sort of one 1.9 GB
  section with 72-byte lines took 3 times, where README.md gives 1.3.
