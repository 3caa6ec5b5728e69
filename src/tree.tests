// Each word is an entry, an opener such as `a{` or `a[`, or a closer. Its first letter is its key.
fn add_words(edit tree: Tree, words: Str) {
  for index, word in words.words().list() {
    label = Label { key: Key { start: 0, end: 1 }, line: index + 1 }
    add_line(edit tree, "{word}\n")
    match word[word.size - 1] {
      '{' => tree.open_section(label, :sorted)
      '[' => tree.open_section(label, :ordered)
      '}' | ']' => tree.close_section((_, _, _) => {})
      else => tree.add_entry(label)
    }
  }
}

fn add_line(edit tree: Tree, line: [u8]) {
  expect tree.read((edit into) => {
    into[..line.size].copy_from(line)
    line.size
  })

  expect tree.next_line() and tree.line() == line
  tree.add_line()
}

const roomy = Capacity { text: 100, spans: 100, children: 100, open: 100 }

fn tree_of(words: Str, capacity: Capacity = roomy) -> Tree {
  var tree = Tree.new(capacity, 8, :bytewise)
  add_words(edit tree, words)
  tree
}

fn text_of(tree: Tree, node: Node) -> Text {
  var text = ""
  tree.each_text(node, bytes => text.add(bytes.utf8_lossy()))
  text.trim().replace("\n", " ")
}

fn sorted(words: Str) -> Text {
  tree = tree_of(words)
  text_of(tree, tree.children[0])
}

test sorted {
  `r{ }`                   => `r{ }`
  `r{ c a b }`             => `r{ a b c }`
  `r{ b2 a b1 b3 }`        => `r{ a b2 b1 b3 }`
  `r{ z{ b a } m y{ } }`   => `r{ m y{ } z{ a b } }`
  `r[ z{ b a } c[ b a ] ]` => `r[ z{ a b } c[ b a ] ]`
}

test "sorting leaves the text where it is" {
  words = `r{ z{ b a } c }`
  expect tree_of(words).input.text.starts_with(words.replace(" ", "\n"))
}

test "a section is oversized when it takes over half of any capacity" {
  words = `r{ a s{ b c t{ d`
  expect tree_of(words).count_oversized() == 0
  expect tree_of(words, Capacity { ..roomy, text: 24 }).count_oversized() == 1
  expect tree_of(words, Capacity { ..roomy, text: 23 }).count_oversized() == 2
  expect tree_of(words, Capacity { ..roomy, spans: 9 }).count_oversized() == 2
  expect tree_of(words, Capacity { ..roomy, children: 6 }).count_oversized() == 1
  expect tree_of(words, Capacity { ..roomy, open: 4 }).count_oversized() == 1
}

test "a section can be finished after what's outside it has been dropped" {
  var tree = tree_of(`r{ q{ b a } s{ z{ y x } t{ d`)
  tree.drop_outside(1)
  if each(false, true) { tree.compact_text() }
  add_words(edit tree, `c } }`)
  expect tree.children.size == 1 and tree.open.is_empty()
  expect text_of(tree, tree.children[0]) == `s{ t{ c d } z{ x y } }`

  add_line(edit tree, "# next\n")
  tree.drop_outside(0)
  tree.compact_text()
  expect tree.input.at == 7 and tree.pending() == "# next\n".bytes
}
