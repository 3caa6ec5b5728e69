import io
import random
import system { FakeDisk }
import ./duplicates { Duplicates }
import ./model
import ./spill { TempFiles }
import ./tiny { any_budget, tiny_budget }
import ./ways { Way }

with Fs, Disk, FileInfo, FileControl = FakeDisk.new()
with TempFiles = spill.temp_files(file_count, ".")

fn sort(input: [u8], memory: Budget = Budget.of(budget.min_memory)) -> Text {
  Way.in_order.output(input, memory).utf8_lossy()
}

test "every level is sorted, by the bytes of its keys" {
  expect sort("") == ""
  expect sort("z \{\nb=\na=\n}\né=\nab=\na b=\na =\nB=\n")
    == "B=\na =\na b=\nab=\nz \{\na=\nb=\n}\né=\n"
}

test "an ordered section keeps its sequence, but the sections in it are sorted" {
  expect sort("s [\nz=\ny \{\nb=\na=\n}\nx=\n]\n") == "s [\nz=\ny \{\na=\nb=\n}\nx=\n]\n"
}

test "comments and blank lines move with what's below them, or stay at the end" {
  expect sort("# s\ns \{\n#b\nb=\n\n#a\n\na=\n#end\n}\nr=\n#last\n")
    == "r=\n# s\ns \{\n\n#a\n\na=\n#b\nb=\n#end\n}\n#last\n"
}

test "an entry keeps its exact text, and its further lines" {
  expect sort("\tb  =  x \r\n | y = \{\n|\na=}\n") == "a=}\n\tb  =  x \r\n | y = \{\n|\n"
}

test "the mark and the header stay at the top" {
  expect sort("\u{feff}b=\na=") == "\u{feff}a=\nb=\n"
  expect sort("\n! one\n\n! two\n#b\nb=\na=\n") == "\n! one\n\n! two\na=\n#b\nb=\n"
}

test "blank lines above the first key move with it, as any others do" {
  top = each("", "\u{feff}", "! one\n\n! two\n")
  expect sort("{top}a=1\n\nb=2\n") == "{top}a=1\n\nb=2\n"
  expect sort("{top}\nb=2\na=1\n") == "{top}a=1\n\nb=2\n"
  expect sort("{top}\n#b\nb=\na=\n") == "{top}a=\n\n#b\nb=\n"
  expect sort("{top}\n\n") == "{top}\n\n"
}

test "the header and the blank lines below it may each be larger than the budget" {
  header = each("", "! v1\n", "\n".repeat(150) + "!\n", "!{"x".repeat(251)}\n")
  blanks = " \n".repeat(3 * each(0..47))
  b = each("b=\n", "b \{\nc=\n}\n")
  (input, expected) = ("{header}{blanks}{b}a=\n", "{header}a=\n{blanks}{b}")
  expect sort(input, tiny_budget()) == expected
  expect Way.in_stripes.output(input, tiny_budget()) == expected.bytes
  expect sort(header + blanks, tiny_budget()) == header + blanks
}

test "a mistake is refused with its line" {
  memory = each(Budget.of(budget.min_memory), tiny_budget(spans: 4, open: 4))
  expect sort("a=\nb\n", memory) fails BadLine { line: 2, mistake: :unknown_line }
  expect sort("#\n! late\n", memory) fails BadLine { line: 2, mistake: :stray_header }
  expect sort("a=\n\n| b\n", memory) fails BadLine { line: 3, mistake: :stray_continuation }
  expect sort("a \{\n}\n| b\n", memory) fails BadLine { line: 3, mistake: :stray_continuation }
  expect sort("a=\n}\n", memory) fails BadLine { line: 2, mistake: :stray_closer }
  expect sort("a [\n}\n", memory) fails BadLine { line: 2, mistake: :wrong_closer }
  expect sort("a \{\nb [\nc [\n]\n", memory) fails BadLine { line: 2, mistake: :never_closed }
}

test "duplicates are kept in their order, and reported in any kind of section" {
  expect sort("b=2\na=\nb \{\nb=\n}\nb =1\ns [\nx=\ny=\nx=\n]\n")
    == "a=\nb=2\nb \{\nb=\n}\nb =1\ns [\nx=\ny=\nx=\n]\n"
  expect Duplicates.found.calls.map(call => (call.args.line, call.args.first_line))
    == [(10, 8), (3, 1), (6, 1)]
}

fn reported() -> List<model.Duplicate> {
  Duplicates.found.calls.map(call => model.Duplicate {
    key: call.args.key.utf8_lossy(),
    line: call.args.line,
    first_line: call.args.first_line,
  })
}

// These are called from a test for each order, since one test of both would get half as many seeds.
fn check_against_model(seed: Int, way: Way, memory: Budget, collation: Collation) {
  file = made_up_file(seed, collation)
  if way is :in_stripes and model.text(file).is_empty() { return }
  is_natural = collation is :natural
  expect way.output(model.text(file), memory, collation)
    == model.text(model.sorted(file, is_natural)).bytes
  expect reported() == model.duplicates(file, is_natural: is_natural)
}

fn check_one_sorted_form(seed: Int, collation: Collation) {
  var rng = random.new(seed)
  file = made_up_file(seed, collation)
  output = Way.in_order.output(model.text(file), any_budget(seed), collation)
  other = model.text(model.shuffled(file, edit rng))
  expect Way.in_order.output(other, Budget.of(budget.min_memory), collation) == output
  expect Way.in_order.output(output, tiny_budget(), collation) == output
}

fn made_up_file(seed: Int, collation: Collation) -> model.Item {
  match collation {
    :bytewise => model.made_up_file(seed, 300)
    :natural => model.made_up_file(seed, 100, is_numbered: true)
  }
}

test "the output and the duplicates match a plain model's, whatever the budget" (seed: Int) {
  memory = each(Budget.of(budget.min_memory), any_budget(seed))
  check_against_model(seed, :in_order, memory, :bytewise)
}

test "workers that share a file give the plain model's output and duplicates" (seed: Int) {
  check_against_model(seed, :in_stripes, any_budget(seed), :bytewise)
}

test "in natural order too, the output and the duplicates match the model's" (seed: Int) {
  (way, memory) = each(
    (Way.in_order, Budget.of(budget.min_memory)),
    (Way.in_order, any_budget(seed)),
    (Way.in_stripes, any_budget(seed)),
  )
  check_against_model(seed, way, memory, :natural)
}

test "two exports sort to the same file, which a further sort leaves alone" (seed: Int) {
  check_one_sorted_form(seed, :bytewise)
}

test "in natural order too, two exports sort to one file, which stays sorted" (seed: Int) {
  check_one_sorted_form(seed, :natural)
}

test "any text or comment may be larger than the budget" {
  long = "x".repeat(each(0..200))
  many = "# c\n".repeat(each(0, 50))
  a = "{many}a = {long}\n|{long}\n"
  b = "#{long}\nb [\nz={long}\n{many}y=\n{many}]\n"
  expect sort("!{long}\n{b}c=\n{a}{many}#{long}", tiny_budget())
    == "!{long}\n{a}{b}c=\n{many}#{long}\n"
}

test "a key that doesn't fit its share of the budget is refused" {
  key = "k".repeat(31)
  expect sort("{key}=\na=\n", tiny_budget()) == "a=\n{key}=\n"
  expect sort("a=\n{key}k=\n", tiny_budget()) fails BadLine { line: 2, mistake: :long_key }
}

test "keys that differ in leading zeros aren't duplicates, and don't hide one" {
  memory = each(Budget.of(budget.min_memory), tiny_budget(spans: 4, children: 4))
  expect each(Way.all).output("t7=1\nt10=\nt007=\nt7=2\nt07=\n", memory, :natural)
    == "t007=\nt07=\nt7=1\nt7=2\nt10=\n".bytes
  expect reported() == [model.Duplicate { key: "t7", line: 4, first_line: 1 }]
}

fn written_bytes() -> Int { TempFiles.write_at.calls.sum(call => call.args.data.size) }

// How many times this text has been written to the temporary files.
fn count_spilled(text: Str) -> Int {
  var files = List.filled(file_count, List<u8>())
  for call in TempFiles.write_at.calls { files[call.args._number].extend(call.args.data) }
  files.sum(file => file.utf8_lossy().count(text))
}

test "only oversized sections are spilled" {
  memory = tiny_budget(text: 256, spans: 100, children: 100)
  small = "s \{\nb=\nt [\nc=\n]\n}\n"
  expect sort(small.repeat(10), memory) == small.repeat(10)
  expect written_bytes() == 0

  // Wherever the tree fills, the small section that's being read stays in it.
  var sorter = Sorter.new(memory, :bytewise)
  for line in small.repeat(100).lines() {
    ways.feed(edit sorter, "{line}\n")
    expect sorter.spiller.listener is :direct(oversized) and (oversized.innermost?.line else 0) == 0
  }

  expect written_bytes() > 0
}

test "deep text is spilled once, and not again at each level" {
  text = "m = {"x".repeat(50_000)}\n"
  (opener, closer) = each(("m \{\n", "}\n"), ("m [\n", "]\n"))
  around = "{opener}a=\n".repeat(100) + text + "z=\n{closer}".repeat(100)
  way = each(Way.all)
  expect way.output(around, tiny_budget()) == around.bytes
  expect count_spilled("x".repeat(10)) == 5000

  // The rest is records and references, a few for each level. Workers also log each level's events.
  expect written_bytes() < text.size + 100 * if way is :in_order { 500 } else { 700 }
}

test "workers spill all text just once, however it's nested and cut" (seed: Int) {
  // No key has an x, though a number in a record may look like one.
  input = model.text(model.made_up_file(seed, 100)).replace("x", "xxxx")
  if input.is_empty() { return }
  _ = Way.in_stripes.output(input, any_budget(seed))
  expect count_spilled("xxxx") == input.count("xxxx")
}

// A section that was sorted in memory is spilled in one piece, in its final order. One that was
// cut or taken for oversized has its brackets spilled as they're read.
test "workers sort a small section in memory, wherever the stripes end" (seed: Int) {
  var rng = random.new(seed), input = ""
  for _ in 0..40 {
    if rng.below(3) == 0 { input.add("m = {"x".repeat(rng.below(150))}\n") }
    input.add("s \{\nb=\nt \{\nd=\nc=\n}\na=\n}\n")
  }

  _ = Way.in_stripes.output(input, tiny_budget(text: 256, spans: 100, children: 100, open: 100))
  expect count_spilled("s \{\na=\nb=\nt \{\nc=\nd=\n}\n}\n") == 40
}

test "a last line with no ending is ended like the one before it, wherever the stripes end" {
  entries = List.filled_by(each(20..60), number => "{number.zero_pad(2)}=\r\n").join("")
  last = "z={"x".repeat(each(0, 100))}"
  expect Way.in_stripes.output(entries + last, tiny_budget()) == "{entries}{last}\r\n".bytes
}

// The byte-order mark belongs to the file, and not to the line that happens to come first.
fn mark_and_lines(file: [u8]) -> (Bool, List<[u8]>) {
  rest = file.strip_prefix("\u{feff}")
  (rest is not none, (rest else file).split('\n').list().sorted())
}

// A file that's damaged is either refused or sorted, and the budget has no say in which.
test "whatever is accepted keeps all of its lines, and stays sorted" (
  seed: Int,
  position: u16,
  byte: u8,
) {
  var input = concat([model.text(model.made_up_file(seed, 20)), "z=\n"])
  input[Int(position) % (input.size - 1)] = "\n\r =#|!\{}[]k"[Int(byte) % 12]
  tiny = any_budget(seed)
  roomy = Budget { ..Budget.of(budget.min_memory), max_part: tiny.max_part }
  output = Way.in_order.output(input, roomy) catch BadLine(bad) {
    expect Way.in_order.output(input, tiny) fails BadLine { line: bad.line, mistake: bad.mistake }
    expect Way.in_stripes.output(input, tiny) fails BadLine { line: bad.line, mistake: bad.mistake }
    return
  }

  expect mark_and_lines(output) == mark_and_lines(input)
  expect Way.in_order.output(input, tiny) == output
  expect Way.in_stripes.output(input, tiny) == output
  expect Way.in_order.output(output, tiny) == output
}

// However the input arrives, it's refused in the same way.
fn check_refused(input: [u8], memory: Budget, line: Int, mistake: Mistake) {
  for chunk_size in [1, 7, 1000] {
    expect Way.in_order.output(input, memory, chunk_size: chunk_size) fails BadLine {
      line: line,
      mistake: mistake,
    }
  }

  expect Way.in_stripes.output(input, memory) fails BadLine { line: line, mistake: mistake }
}

fn refusal(input: [u8], memory: Budget) -> BadLine? {
  _ = Way.in_order.output(input, memory) catch BadLine(bad) { return bad }
  none
}

// The same file with a letter for each zero shows what else is wrong with it.
test "a line with a zero byte is refused, unless a mistake above it or its key comes first" (
  seed: Int,
) {
  var rng = random.new(seed), input = concat([model.text(model.made_up_file(seed, 300)), "z="])
  for _ in 0..rng.below(3) {
    input[rng.below(input.size)] = "\n\r =#|!\{}[]k"[rng.below(12)]
  }

  for _ in 0..=rng.below(3) { input.insert(rng.below(input.size + 1), 0) }
  line = input[..input.find_or_end(0)].count(byte => byte == '\n') + 1
  memory = each(Budget.of(budget.min_memory), any_budget(seed))
  if refusal(input.replace([0], "k"), memory) is some(bad)
      and ((bad.line < line and bad.mistake is not :never_closed)
        or bad == BadLine { line, mistake: :long_key }) {
    check_refused(input, memory, bad.line, bad.mistake)
  } else {
    check_refused(input, memory, line, :zero_byte)
  }
}

test "a zero byte is found anywhere in a line, and wins over the line's other mistakes" {
  start = each("k=", "#", "k=\n|", "|", "!", "=", "k }", "k \{ k", "\u{feff}k=")
  above = each("", "a=\n".repeat(50) + "\n")
  line = (above + start).count("\n") + 1
  text = "x".repeat(each(0, 1, 28, 29, 30, 31, 64, 127, 128, 300))
  below = each("", "\n", "x".repeat(200) + "\nwrong\n")
  check_refused("{above}{start}{text}\u{0}{below}", tiny_budget(), line, :zero_byte)
}

test "a zero byte doesn't hide a mistake in the line above, or a key that's too long" {
  long = "x".repeat(each(0..140))
  check_refused("|{long}\n\u{0}\n", tiny_budget(), 1, :stray_continuation)
  check_refused("a={long}\n\u{0}\n", tiny_budget(), 2, :zero_byte)
  key = "k".repeat(31) + long
  for wrong in ["\u{0}{key}=", "{key}k\u{0}=", "{key}k=\u{0}"] {
    check_refused("a=\n{wrong}\n", tiny_budget(), 2, :long_key)
  }
}

test "any export is refused if its lines end in CR alone" (seed: Int) {
  export = model.text(model.made_up_file(seed, 300)) + "y=\nz=" + each("", "\n")
  input = export.replace("\r\n", "\n").replace("\n", "\r")
  memory = each(Budget.of(budget.min_memory), any_budget(seed))

  // Blank lines count as the first key's indentation, and could put it over the limit.
  check_refused("#{input}", memory, 1, :cr_endings)
  check_refused(input, Budget.of(budget.min_memory), 1, :cr_endings)
  check_refused("#{input}\u{0}", memory, 1, :zero_byte)
}

test "only a file that has no LF, and a CR before its last byte, is refused for its CRs" {
  bytes = ["", "\r", "\n#", "x"]
  (first, second, third) = (bytes[each(0..4)], bytes[each(0..4)], bytes[each(0..4)])
  input = "a={first}{"x".repeat(each(0, 29, 124, 125, 300))}{second}{third}"
  if not input.has('\n') and input[..input.size - 1].has('\r') {
    return check_refused(input, tiny_budget(), 1, :cr_endings)
  }

  output = Way.in_stripes.output(input, tiny_budget())
  expect output.strip_prefix(input) is some(ending) and (ending == "\n" or ending == "\r\n")
  expect Way.in_order.output(input, tiny_budget(), chunk_size: each(1, 1000)) == output
}

test "a stray CR is kept in a last line that has no LF, wherever the stripes end" {
  entries = List.filled_by(each(20..60), number => "{number.zero_pad(2)}=\n").join("")
  last = "z=\r{"x".repeat(each(1, 200))}"
  expect Way.in_stripes.output(entries + last, tiny_budget()) == "{entries}{last}\n".bytes
}

test "a failing disk gives a failure, and never a wrong result" {
  file = model.made_up_file(each(1, 2), 100)
  input = model.text(file)
  expected = model.text(model.sorted(file))
  memory = Budget { ..tiny_budget(), buffer_size: 2048 }
  simulate(() => with TempFiles = spill.temp_files(file_count, ".") {
    output = sort(input, memory) catch io.Error(_) { return }
    expect output == expected
  })
}

test "a failing disk doesn't give workers a wrong result either" {
  file = model.made_up_file(1, 100)
  input = model.text(file)
  expected = model.text(model.sorted(file))
  memory = Budget { ..tiny_budget(text: 1024), buffer_size: 2048 }
  simulate(() => with TempFiles = spill.temp_files(file_count, ".") {
    output = Way.in_stripes.output(input, memory) catch io.Error(_) { return }
    expect output == expected.bytes
  })
}
