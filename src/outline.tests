import system { FakeDisk }
import ./spill { TempFiles }

with Fs, Disk, FileInfo, FileControl = FakeDisk.new()
with TempFiles = spill.temp_files(2, ".")

// With limits this small, a few lines overflow every buffer.
fn outline_of(text: [u8], chunk_size: Size) -> Outline {
  var outliner = Outliner.new(Spill.new(0, 24), Spill.new(1, 16), 32, 8)
  for chunk in text.chunks(chunk_size) { outliner.add(chunk) }
  outliner.finish(16)
}

// Writes each child as `key(body)`.
fn Outline.show(edit self, children: Extent) -> Text {
  var rest = children, shown = ""
  while @first(rest) is some(child) {
    shown.add("{@bytes(child.key).utf8_lossy()}{child.kind.suffix}(")
    var body = child.body()
    if child.kind is not :entry { shown.add(@show(body)) }
    while child.kind is :entry and body.size() > 0 {
      part = @first_part(body)
      shown.add(@bytes(part).utf8_lossy())
      body.start = part.end
    }

    shown.add(")")
    rest.start = child.whole.end
  }

  shown
}

fn check_outline(text: Str, expected: Str) {
  for chunk_size in [1, 7, 1000] {
    var outline = outline_of(text, chunk_size)
    expect outline.show(outline.top()) == expected
  }
}

test "an outline has the keys, kinds and texts, and nothing else" {
  check_outline("", "")
  check_outline("\u{feff}! v1\n\n# a\n", "")
  check_outline(
    "\u{feff}\ta b  = x = y \r\n  | 2|\n|\n\n# s\ns \{\r\n  t[\n z=\n y \{\n}\n #\n]\n}\n",
    "a b( x = y \n 2|\n\n)s \{(t [(z(\n)y \{()))",
  )
}

test "a text of any length loses just the CR that ends its line" {
  text = "x".repeat(each(0..90)) + each("", "\r", "\r\r", "\rx")
  check_outline("#{text}\r\na={text}\r\n|{text}\r\nb=\n", "a({text}\n{text}\n)b(\n)")
}

test "sections may nest deeper than the buffers hold" {
  key = "k".repeat(each(1, 29))
  check_outline("{key}[\n".repeat(30) + "]\n".repeat(30), "{key} [(".repeat(30) + ")".repeat(30))
}
