// Each word is an entry, an opener such as `a{` or `a[`, or a closer. Its first letter is its key.
fn tree_of(words: Str) -> Tree {
  var tree = Tree.new()
  for index, word in words.words().list() {
    label = Label { key: Key { start: 0, end: 1 }, line: index + 1 }
    tree.add_text("{word} ")
    match word[word.size - 1] {
      '{' => tree.open_section(label, :sorted)
      '[' => tree.open_section(label, :kept)
      '}' | ']' => tree.close_section()
      else => tree.add_entry(label)
    }
  }

  tree
}

fn text_of(tree: Tree, node: Node) -> Text {
  var text = ""
  tree.each_text(node, bytes => text.add(bytes.utf8_lossy()))
  text.trim()
}

fn sorted(words: Str) -> Text {
  tree = tree_of(words)
  text_of(tree, tree.children[0])
}

test sorted {
  `r{ }`                   => `r{ }`
  `r{ c a b }`             => `r{ a b c }`
  `r{ b2 a b1 b3 }`        => `r{ a b2 b1 b3 }`
  `r{ z{ b a } m y{ } }`   => `r{ m y{ } z{ a b } }`
  `r[ z{ b a } c[ b a ] ]` => `r[ z{ a b } c[ b a ] ]`
}

test "sorting leaves the text where it is" {
  expect tree_of(`r{ z{ b a } c }`).text == `r{ z{ b a } c } `.bytes
}
