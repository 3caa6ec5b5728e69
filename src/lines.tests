// Shows a line's start as <…>, and whatever else was passed over as it is.
fn cut(input: [u8], chunk_size: Int, capacity: Size = 9) -> Text {
  var lines = Lines.new(capacity, 6), shown = List<u8>(), read = 0
  loop {
    has_more = lines.read((edit into) => {
      chunk = input[read..].first_items(min(chunk_size, into.size))
      into[..chunk.size].copy_from(chunk)
      read += chunk.size
      chunk.size
    })

    var done = 0
    while lines.next() is some(start) {
      line = lines.line(start)
      shown.extend(concat([lines.text[done..start], "<", line, ">"]))
      done = start + line.size
    }

    shown.extend(lines.text[done..lines.at])
    lines.drop_first(lines.at)
    if not has_more { return shown.utf8_lossy() }
  }
}

test "lines are the same wherever the chunks end" {
  size = each(1..30)
  room = each(6, 9, 100)
  expect cut("", size, room) == ""
  expect cut("a\n\n12345\n123456\nb\n", size, room) == "<a\n><\n><12345\n><123456>\n<b\n>"
  expect cut("123456789abcdefgh\nb\n", size, room) == "<123456>789abcdefgh\n<b\n>"
}

test "an unfinished last line is ended like the one before it" {
  size = each(1..12)
  expect cut("a", size) == "<a\n>"
  expect cut("a\r\nb", size) == "<a\r\n><b\r\n>"
  expect cut("a\r\nb\r", size) == "<a\r\n><b\r\n>"
  expect cut("a\r\nb\nc", size) == "<a\r\n><b\n><c\n>"
  expect cut("1234567", size) == "<123456>7\n"
}

test "only the file's first bytes can be its mark" {
  size = each(1..12)
  expect cut(byte_order_mark, size) == "\u{feff}"
  expect cut("\u{feff}12345\n\u{feff}\n", size) == "\u{feff}<12345\n><\u{feff}\n>"
  expect cut("\u{fefc}a\n", size) == "<\u{fefc}a\n>"
  expect cut([0xef], size) == "<\u{fffd}\n>"
}

test "every line is found, however close together they are" (sizes: List<u8>, chunk_size: u16) {
  lines = sizes.map(size => "x".repeat(size % 6) + "\n").repeat(20)
  expect cut(lines.join(""), Int(chunk_size) + 1, 20_000) == lines.map(line => "<{line}>").join("")
}
