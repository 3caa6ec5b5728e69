test classify {
  "\n"               => :blank
  " \t\r\n"          => :blank
  "  # a = b \{\n"   => :comment
  "! exported\n"     => :header
  "  | more }\n"     => :continuation
  "a=\n"             => :entry(Key { start: 0, end: 1 })
  "  a b\t= c = [\n" => :entry(Key { start: 2, end: 5 })
  "menu \{\n"        => :opener(Key { start: 0, end: 4 }, :sorted)
  "\tscene[ \r\n"    => :opener(Key { start: 1, end: 6 }, :kept)
  "  }\r\n"          => :closer(:sorted)
  "]\n"              => :closer(:kept)
}

test "a line that is none of the kinds is refused" {
  expect classify("word\n") fails :unknown_line
  expect classify(each(" = text\n", "\{\n", " [\n")) fails :missing_key
  expect classify(each("a \{ b = c }\n", "a[0] = b\n", "a }\n", "}}\n")) fails :text_by_bracket
  expect classify(concat([byte_order_mark, "a = b\n"])) fails :stray_mark
}

test "the start of a long line is enough only if it reaches the free text" {
  expect classify("a = b") == :entry(Key { start: 0, end: 1 })
  expect classify("#") == :comment
  expect classify(each("", "  ", "key", "key \{", "} ")) fails :long_key
}
