import system { FakeDisk }
import ./budget { Budget }
import ./model
import ./outline { Outline }
import ./spill { TempFiles }
import ./tiny { any_budget, tiny_budget, tiny_merge }
import ./ways { Way }

with Fs, Disk, FileInfo, FileControl = FakeDisk.new()
with TempFiles = spill.temp_files(file_count, ".")

// With limits this small, a few lines go through every path that a huge file does.
const tiny_limits = CompareLimits {
  buffer_size: 24,
  records: RecordLimits { text: 64, count: 3, merge: tiny_merge(width: 3) },
}

// Workers sort an export if the budget has any, and it's too large for one tree.
fn outline_of(
  export: [u8],
  side: Side,
  memory: Budget,
  limits: CompareLimits,
  collation: Collation,
) -> Outline {
  way: Way = if memory.suits_stripes(export.size) { :in_stripes } else { :in_order }
  sorted = way.sort(export, memory, collation, chunk_size: export.size)
  sorted.outline(side.outliner(memory.max_part, limits)).finish(limits.buffer_size)
}

fn compare(
  older: [u8],
  newer: [u8],
  memory: Budget = Budget.of(budget.min_memory),
  limits: CompareLimits = tiny_limits,
  collation: Collation = :bytewise,
) -> Text {
  outlines = Outlines {
    older: outline_of(older, :older, memory, limits, collation),
    newer: outline_of(newer, :newer, memory, limits, collation),
  }

  var text = List<u8>()
  differs = report(outlines, collation, limits, bytes => text.extend(bytes))
  expect differs == not text.is_empty()
  text.utf8_lossy()
}

test "each change has its whole path, and its texts" {
  older = "menu \{\n  quit = Quit\n  open = Open\n  help = Help\n}\n"
    + "scenes \{\n  intro [\n    hello = Hello.\n    bye = Bye.\n  ]\n}\n"
  newer =
    "scenes \{\n  intro [\n    bye = Bye.\n    knock = Who's there?\n    hello = Hello.\n  ]\n}\n"
      + "menu \{\n  open = Open\n  quit = Leave\n}\n"
  expect compare(older, newer)
    == "removed menu \{ help\n- Help\nchanged menu \{ quit\n- Quit\n+ Leave\n"
      + "reordered scenes \{ intro [\nadded scenes \{ intro [ knock\n+ Who's there?\n"
}

test "comments, the header, spacing and line endings don't count" {
  older = "\u{feff}! Monday\r\n\r\n# Licence\r\nb \{\r\n\ty = 2\r\n\t\t| more\r\n\tx = 1\r\n}\r\n"
    + "\r\na [\r\n\tq = 1\r\n\tp = 2\r\n]\r\n"
  newer = "! Friday\na[\n  # New note\n  q= 1\n  p   = 2\n]\n\n"
    + "b \{\n  x = 1\n  y = 2\n| more\n  # The end\n}"
  expect compare(older, newer) == ""
  expect compare("", "# Nothing\n") == ""
  expect compare("a = 1\r", "a = 1") == ""
}

test "every byte of a text counts, and so does each further line" {
  older = "a = One\nb = Two\n  | lines\nc = x = y\nd =\r\n"
  newer = "d =\r\n  |\r\nc =x = y\nb = Two\n  | rows | here\na = One \n"
  expect compare(older, newer)
    == "changed a\n- One\n+ One \nchanged b\n- Two\n- lines\n+ Two\n+ rows | here\n"
      + "changed c\n- x = y\n+x = y\nchanged d\n-\n+\n+\n"
  expect compare("a=1\r\r\n", "a=1\r\n") == "changed a\n-1\r\n+1\n"
  expect compare("a=1\n|2\n", "a=1|2\n") == "changed a\n-1\n-2\n+1|2\n"
}

test "a long text may differ in any one byte" {
  (start, end) = ("x".repeat(each(0..60)), "x".repeat(each(0, 1, 50)))
  expect compare("a={start}1{end}\n", "a={start}2{end}\n")
    == "changed a\n-{start}1{end}\n+{start}2{end}\n"
}

test "children of different kinds are removed and added, with all that's in them" {
  expect compare("k = text\nm \{\n  z = 1\n  e \{\n  }\n}\n", "m [\n  z = 1\n  a = 2\n]\nk \{\n}\n")
    == "removed k\n- text\nadded k \{\nremoved m \{\nremoved m \{ e \{\nremoved m \{ z\n- 1\n"
      + "added m [\nadded m [ z\n+ 1\nadded m [ a\n+ 2\n"
}

test "an ordered section lists its removed children, and then the others in the new sequence" {
  older = "talk [\n  z = 1\n  y = 2\n  x \{\n    b = 3\n  }\n  w = 4\n  v = 5\n]\n"
  newer = "talk [\n  u = 0\n  y = two\n  x \{\n    b = 3\n    a = 6\n  }\n  z \{\n  }\n  v = 5\n]\n"
  expect compare(older, newer)
    == "removed talk [ z\n- 1\nremoved talk [ w\n- 4\nadded talk [ u\n+ 0\n"
      + "changed talk [ y\n- 2\n+ two\nadded talk [ x \{ a\n+ 6\nadded talk [ z \{\n"
}

test "repeats are paired by their places" {
  older = "quit = Quit\nopen = Open\nquit = Leave\n"
  expect compare(older, "quit = Quit\nquit = Exit\nopen = Open\nquit = Leave\n")
    == "changed quit\n- Leave\n+ Exit\nadded quit\n+ Leave\n"
  expect compare("k=\nk \{\n}\n", "k \{\n}\n") == "removed k\n-\nadded k \{\nremoved k \{\n"
}

test "a path may be far longer than the buffers" {
  (opener, closer) = each((" \{", "}"), (" [", "]"))
  (top, bottom) = ("a=\nlevel{opener}\n".repeat(40), "{closer}\n".repeat(40))
  expect compare("{top}x=1\n{bottom}z=1\n", "{top}x=2\n{bottom}z=2\n")
    == "changed{" level{opener}".repeat(40)} x\n-1\n+2\nchanged z\n-1\n+2\n"
}

const roomy_limits = CompareLimits {
  buffer_size: 4096,
  records: RecordLimits { ..tiny_limits.records, text: 4096, count: 100 },
}

fn without_workers(memory: Budget) -> Budget {
  Budget { ..memory, stripes: budget.StripeLimits { ..memory.stripes, workers: 0 } }
}

test "the report matches a plain model's, whatever the budget and the order" (seed: Int) {
  collation = each(Collation.all)
  is_natural = collation is :natural
  older = model.made_up_file(seed, 300, is_numbered: is_natural)
  newer = model.edited(older, seed, 300, is_numbered: is_natural)
  (memory, limits) = each(
    (Budget.of(budget.min_memory), roomy_limits),
    (any_budget(seed), tiny_limits),
    (without_workers(any_budget(seed)), tiny_limits),
  )
  expect compare(model.text(older), model.text(newer), memory, limits, collation)
    == model.changes(older, newer, is_natural: is_natural)
}

test "two exports that have nothing to do with each other match the model too" (
  seed: Int,
  other: Int,
) {
  (older, newer) = (model.made_up_file(seed, 50), model.made_up_file(other, 50))
  expect compare(model.text(older), model.text(newer)) == model.changes(older, newer)
}

fn sorted_text(export: [u8], collation: Collation = :bytewise) -> List<u8> {
  Way.in_order.output(export, Budget.of(budget.min_memory), collation)
}

test "sorting either export first never changes the report" (seed: Int) {
  file = model.made_up_file(seed, 50)
  last = each("", "k=1", "k=1\r")
  (older, newer) = (model.text(file) + last, model.text(model.edited(file, seed, 50)))
  expected = compare(older, newer)
  expect compare(sorted_text(older), newer) == expected
  expect compare(older, sorted_text(newer)) == expected
  expect compare(older, sorted_text(older)) == ""
}

test "sorting an export in one order never changes a report in the other" (seed: Int) {
  file = model.made_up_file(seed, 50, is_numbered: true)
  (older, newer) = (model.text(file), model.text(model.edited(file, seed, 50, is_numbered: true)))
  expect compare(sorted_text(older, :natural), newer) == compare(older, newer)
  expect compare(older, sorted_text(newer), collation: :natural)
    == compare(older, newer, collation: :natural)
}

test "keys that differ in leading zeros aren't paired" {
  expect compare("t7=a\nt10=b\n", "t10=b\nt007=a\n", collation: :natural)
    == "added t007\n+a\nremoved t7\n-a\n"
  expect compare("s [\nt7=a\n]\n", "s [\nt007=a\n]\n", collation: :natural)
    == "removed s [ t7\n-a\nadded s [ t007\n+a\n"
}

test "a failing disk gives a failure, and never a wrong report" {
  older = model.made_up_file(1, 50)
  newer = model.edited(older, 1, 50)
  expected = model.changes(older, newer)
  expect expected.contains("reordered")
  memory = without_workers(Budget { ..tiny_budget(text: 1024), buffer_size: 2048 })
  limits = CompareLimits { ..tiny_limits, buffer_size: 256 }
  simulate(() => with TempFiles = spill.temp_files(file_count, ".") {
    found = compare(model.text(older), model.text(newer), memory, limits) catch io.Error(_) {
      return
    }

    expect found == expected
  })
}
