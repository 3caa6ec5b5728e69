import random
import system { FakeDisk }
import ./duplicates { Duplicates }
import ./model
import ./runs { MergeLimits }
import ./tree { Capacity }

with Fs, Disk, FileInfo, FileControl = FakeDisk.new()

// With budgets this small, a few lines go through every path that a huge file does.
fn tiny_budget(text: Size = 128, spans: Size = 16, children: Size = 16, open: Size = 8) -> Budget {
  Budget {
    tree: Capacity { text, spans, children, open },
    merge: MergeLimits { memory: 3 * (72 + runs.cursor_overhead), min_buffer: 16, max_buffer: 72 },
    max_part: 32,
    max_inline: 40,
    buffer_size: 256,
    page_size: 2,
  }
}

fn any_budget(seed: Int) -> Budget {
  var rng = random.stream(seed, 1)
  sizes = List.filled_by(4, _ => [4, 5, 9, 30, 1000][rng.below(5)])
  tiny_budget(16 * sizes[0], sizes[1], sizes[2], sizes[3])
}

fn sort(input: [u8], memory: Budget = Budget.of(budget.min_memory)) -> Text {
  var sorter = Sorter.new(memory, "."), output = List<u8>()
  sorter.feed(input)
  sorter.finish(bytes => output.extend(bytes))
  output.utf8_lossy()
}

test "every level is sorted, by the bytes of its keys" {
  expect sort("") == ""
  expect sort("z \{\nb=\na=\n}\né=\nab=\na b=\na =\nB=\n")
    == "B=\na =\na b=\nab=\nz \{\na=\nb=\n}\né=\n"
}

test "an ordered section keeps its sequence, but the sections in it are sorted" {
  expect sort("s [\nz=\ny \{\nb=\na=\n}\nx=\n]\n") == "s [\nz=\ny \{\na=\nb=\n}\nx=\n]\n"
}

test "comments and blank lines move with what's below them, or stay at the end" {
  expect sort("# s\ns \{\n#b\nb=\n\n#a\n\na=\n#end\n}\nr=\n#last\n")
    == "r=\n# s\ns \{\n\n#a\n\na=\n#b\nb=\n#end\n}\n#last\n"
}

test "an entry keeps its exact text, and its further lines" {
  expect sort("\tb  =  x \r\n | y = \{\n|\na=}\n") == "a=}\n\tb  =  x \r\n | y = \{\n|\n"
}

test "the mark and the header stay at the top" {
  expect sort("\u{feff}b=\na=") == "\u{feff}a=\nb=\n"
  expect sort("! one\n\n! two\n\n#b\nb=\na=\n") == "! one\n\n! two\n\na=\n#b\nb=\n"
}

test "a mistake is refused with its line" {
  memory = each(Budget.of(budget.min_memory), tiny_budget(spans: 4, open: 4))
  expect sort("a=\nb\n", memory) fails BadLine { line: 2, mistake: :unknown_line }
  expect sort("#\n! late\n", memory) fails BadLine { line: 2, mistake: :stray_header }
  expect sort("a=\n\n| b\n", memory) fails BadLine { line: 3, mistake: :stray_continuation }
  expect sort("a \{\n}\n| b\n", memory) fails BadLine { line: 3, mistake: :stray_continuation }
  expect sort("a=\n}\n", memory) fails BadLine { line: 2, mistake: :stray_closer }
  expect sort("a [\n}\n", memory) fails BadLine { line: 2, mistake: :wrong_closer }
  expect sort("a \{\nb [\nc [\n]\n", memory) fails BadLine { line: 2, mistake: :never_closed }
}

test "duplicates are kept in their order, and reported in any kind of section" {
  expect sort("b=2\na=\nb \{\nb=\n}\nb =1\ns [\nx=\ny=\nx=\n]\n")
    == "a=\nb=2\nb \{\nb=\n}\nb =1\ns [\nx=\ny=\nx=\n]\n"
  expect Duplicates.found.calls.map(call => (call.args.line, call.args.first_line))
    == [(10, 8), (3, 1), (6, 1)]
}

fn reported() -> List<model.Duplicate> {
  Duplicates.found.calls.map(call => model.Duplicate {
    key: call.args.key.utf8_lossy(),
    line: call.args.line,
    first_line: call.args.first_line,
  })
}

test "the output and the report match a plain model's, whatever the budget" (seed: Int) {
  file = model.made_up_file(seed, 20)
  memory = each(Budget.of(budget.min_memory), any_budget(seed))
  expect sort(model.text(file), memory) == model.text(model.sorted(file))
  expect reported() == model.duplicates(file)
}

test "two exports sort to the same file, which a further sort leaves alone" (seed: Int) {
  var rng = random.new(seed)
  file = model.made_up_file(seed, 20)
  output = sort(model.text(file), any_budget(seed))
  expect sort(model.text(model.shuffled(file, edit rng))) == output
  expect sort(output, tiny_budget()) == output
}
