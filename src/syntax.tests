test classify {
  "\n"               => :blank
  " \t\r\n"          => :blank
  "  # a = b \{\n"   => :comment
  "! exported\n"     => :header
  "  | more }\n"     => :continuation
  "a=\n"             => :entry(Key { start: 0, end: 1 })
  "  a b\t= c = [\n" => :entry(Key { start: 2, end: 5 })
  "menu \{\n"        => :opener(Key { start: 0, end: 4 }, :sorted)
  "\tscene[ \r\n"    => :opener(Key { start: 1, end: 6 }, :ordered)
  "  }\r\n"          => :closer(:sorted)
  "]\n"              => :closer(:ordered)
}

test "a line that is none of the kinds is refused" {
  expect classify("word\n") fails :unknown_line
  expect classify(each(" = text\n", "\{\n", " [\n")) fails :missing_key
  expect classify(each("a \{ b = c }\n", "a[0] = b\n", "a }\n", "}}\n")) fails :text_by_bracket
  expect classify(concat([byte_order_mark, "a = b\n"])) fails :stray_mark
}

test "the start of a long line is enough only if it reaches the free text" {
  expect classify("a = b") == :entry(Key { start: 0, end: 1 })
  expect classify("#") == :comment
  expect classify(each("", "  ", "key", "key \{", "} ")) fails :long_key
}

// What follows the line would make an entry of it, if the quick way looked too far.
fn classify_quickly(line: [u8]) -> CommonLine {
  classify_common(concat([line, "a = b\n".repeat(11)])[..head_size], min(line.size, head_size))
}

test classify_quickly {
  "  a b\t= c = [\n" => :entry(Key { start: 2, end: 5 })
  "\t# a = b\n"      => :comment
  "  | more\n"       => :continuation
  "word\n"           => :other
  " \n"              => :other
}

test "the quick way never disagrees with the plain one" (picks: List<u8>, indent: u8) {
  parts = [
    "k",
    "key",
    "é",
    " ",
    "\t",
    "\r",
    "=",
    "= ",
    "#",
    "|",
    "!",
    "\{",
    "}",
    "[",
    "]",
    "\u{feff}",
  ]
  for start in 0..=picks.size {
    rest = picks[start..].first_items(30).map(pick => Text(parts[pick % 16])).join("")
    line = " ".repeat(indent % 70) + rest + "\n"
    match classify_quickly(line) {
      :entry(key) => expect classify(line) == :entry(key)
      :comment => expect classify(line) == :comment
      :continuation => expect classify(line) == :continuation
      :other => {}
    }
  }
}
