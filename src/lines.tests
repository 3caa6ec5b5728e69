// Shows a mark as M, a line's start as <…> and its rest as it is.
fn cut(input: [u8], chunk_size: Int) -> Text {
  var cutter = Cutter.new(6), shown = ""
  for chunk in input.chunks(chunk_size) {
    cutter.feed(chunk, (part, bytes) => show(edit shown, part, bytes))
  }

  cutter.finish((part, bytes) => show(edit shown, part, bytes))
  shown
}

fn show(edit shown: Text, part: Part, bytes: [u8]) {
  expect 0 < bytes.size <= 6
  match part {
    :mark => shown.add("M")
    :start => shown.add("<{bytes.utf8_lossy()}>")
    :rest => shown.add(bytes.utf8_lossy())
  }
}

test "lines are the same wherever the chunks end" {
  size = each(1..30)
  expect cut("", size) == ""
  expect cut("a\n\n12345\n123456\nb\n", size) == "<a\n><\n><12345\n><123456>\n<b\n>"
  expect cut("123456789abcdefgh\nb\n", size) == "<123456>789abcdefgh\n<b\n>"
}

test "an unfinished last line is ended like the one before it" {
  size = each(1..12)
  expect cut("a", size) == "<a\n>"
  expect cut("a\r\nb", size) == "<a\r\n><b\r\n>"
  expect cut("a\r\nb\r", size) == "<a\r\n><b\r\n>"
  expect cut("a\r\nb\nc", size) == "<a\r\n><b\n><c\n>"
  expect cut("1234567", size) == "<123456>7\n"
}

test "only the file's first bytes can be its mark" {
  size = each(1..12)
  expect cut(byte_order_mark, size) == "M"
  expect cut("\u{feff}12345\n\u{feff}\n", size) == "M<12345\n><\u{feff}\n>"
  expect cut("\u{fefc}a\n", size) == "<\u{fefc}a\n>"
  expect cut([0xef], size) == "<\u{fffd}\n>"
}
