import system { FakeDisk }
import ./outline { Outliner }
import ./spill { TempFiles }
import ./tiny { tiny_merge }

with Fs, Disk, FileInfo, FileControl = FakeDisk.new()
with TempFiles = spill.temp_files(5, ".")

// Each letter is a child. A capital is a section, whose key is the small letter.
fn outline_of(letters: Str, file: Int) -> Outline {
  var outliner = Outliner.new(Spill.new(file, 24), Spill.new(0, 16), 32, 8)
  for letter in letters.chars {
    outliner.add(if letter is 'a'..='z' { "{letter}=\n" } else { "{letter.lower_ascii()}[\n]\n" })
  }

  outliner.finish(16)
}

// Returns the child's position, counting from 1, or "" for nothing.
fn Outline.position(edit self, child: Extent) -> Text {
  var rest = @top(), position = 1
  while @first(rest) is some(found) {
    if found.whole == child { return "{position}" }
    (rest.start, position) = (found.whole.end, position + 1)
  }

  ""
}

// Lists `old position>new position` in the report's order.
fn paired(older: Str, newer: Str) -> Text {
  var outlines = Outlines { older: outline_of(older, 1), newer: outline_of(newer, 2) }
  children = Sides { older: outlines.older.top(), newer: outlines.newer.top() }
  expect outlines.are_in_step(children) == (older == newer)

  merge = tiny_merge(width: 2)
  var pairer = Pairer.new(Spill.new(3, 256), RecordLimits { text: 64, count: 2, merge })
  var found = List<Sides>(), shown = List<Text>()
  if pairer.pair(edit outlines, children, sides => found.push(sides)) { shown.push("reordered") }
  for sides in found.reversed() {
    shown.push("{outlines.older.position(sides.older)}>{outlines.newer.position(sides.newer)}")
  }

  shown.join(" ")
}

test "removed children come first in the old sequence, and then the others in the new one" {
  expect paired("", "") == ""
  expect paired("cba", "cba") == "1>1 2>2 3>3"
  expect paired("cb", "cba") == "1>1 2>2 >3"
  expect paired("cba", "cb") == "3> 1>1 2>2"
  expect paired("zyxwv", "uytxsv") == "1> 4> >1 2>2 >3 3>4 >5 5>6"
}

test "only paired children can be reordered" {
  expect paired("abc", "bca") == "reordered 2>1 3>2 1>3"
  expect paired("abcd", "axcbd") == "reordered 1>1 >2 3>3 2>4 4>5"
  expect paired("ab", "bA") == "1> 2>1 >2"
}

test "repeats are paired by their places, whatever their kinds" {
  expect paired("aba", "aab") == "reordered 1>1 3>2 2>3"
  expect paired("aaa", "baa") == "3> >1 1>2 2>3"
  expect paired("aA", "A") == "1> 2> >1"
  expect paired("aAa", "AAa") == "1> >1 2>2 3>3"
}
