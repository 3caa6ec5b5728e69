import random
import ./duplicates { Duplicates }
import ./model

fn sort(input: [u8]) -> Text {
  var sorter = Sorter.new(), output = List<u8>()
  sorter.feed(input)
  sorter.finish(bytes => output.extend(bytes))
  output.utf8_lossy()
}

test "every level is sorted, by the bytes of its keys" {
  expect sort("") == ""
  expect sort("z \{\nb=\na=\n}\né=\nab=\na b=\na =\nB=\n")
    == "B=\na =\na b=\nab=\nz \{\na=\nb=\n}\né=\n"
}

test "an ordered section keeps its sequence, but the sections in it are sorted" {
  expect sort("s [\nz=\ny \{\nb=\na=\n}\nx=\n]\n") == "s [\nz=\ny \{\na=\nb=\n}\nx=\n]\n"
}

test "comments and blank lines move with what's below them, or stay at the end" {
  expect sort("# s\ns \{\n#b\nb=\n\n#a\n\na=\n#end\n}\nr=\n#last\n")
    == "r=\n# s\ns \{\n\n#a\n\na=\n#b\nb=\n#end\n}\n#last\n"
}

test "an entry keeps its exact text, and its further lines" {
  expect sort("\tb  =  x \r\n | y = \{\n|\na=}\n") == "a=}\n\tb  =  x \r\n | y = \{\n|\n"
}

test "the mark and the header stay at the top" {
  expect sort("\u{feff}b=\na=") == "\u{feff}a=\nb=\n"
  expect sort("! one\n\n! two\n\n#b\nb=\na=\n") == "! one\n\n! two\n\na=\n#b\nb=\n"
}

test "a mistake is refused with its line" {
  expect sort("a=\nb\n") fails BadLine { line: 2, mistake: :unknown_line }
  expect sort("#\n! late\n") fails BadLine { line: 2, mistake: :stray_header }
  expect sort("a=\n\n| b\n") fails BadLine { line: 3, mistake: :stray_continuation }
  expect sort("a \{\n}\n| b\n") fails BadLine { line: 3, mistake: :stray_continuation }
  expect sort("a=\n}\n") fails BadLine { line: 2, mistake: :stray_closer }
  expect sort("a [\n}\n") fails BadLine { line: 2, mistake: :wrong_closer }
  expect sort("a \{\nb [\nc [\n]\n") fails BadLine { line: 2, mistake: :never_closed }
}

test "duplicates are kept in their order, and reported in any kind of section" {
  expect sort("b=2\na=\nb \{\nb=\n}\nb =1\ns [\nx=\ny=\nx=\n]\n")
    == "a=\nb=2\nb \{\nb=\n}\nb =1\ns [\nx=\ny=\nx=\n]\n"
  expect Duplicates.found.calls.map(call => (call.args.line, call.args.first_line))
    == [(10, 8), (3, 1), (6, 1)]
}

fn reported() -> List<model.Duplicate> {
  Duplicates.found.calls.map(call => model.Duplicate {
    key: call.args.key.utf8_lossy(),
    line: call.args.line,
    first_line: call.args.first_line,
  })
}

test "the output and the report match a plain model's" (seed: Int) {
  file = model.made_up_file(seed, 20)
  expect sort(model.text(file)) == model.text(model.sorted(file))
  expect reported() == model.duplicates(file)
}

test "two exports sort to the same file, which a further sort leaves alone" (seed: Int) {
  var rng = random.new(seed)
  file = model.made_up_file(seed, 20)
  output = sort(model.text(file))
  expect sort(model.text(model.shuffled(file, edit rng))) == output
  expect sort(output) == output
}
