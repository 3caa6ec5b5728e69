// Reports what differs between two exports, by going through their outlines side by side.
//
// Input can nest without limit, so the path and the children that are still to come are both kept
// in spills.
import io
import ./keys { Collation }
import ./outline { Child, Outliner }
import ./pairing { Outlines, Pairer, Sides, nothing }
import ./record_sorter { RecordLimits }
import ./sorter
import ./spill { Extent, Reader, Spill }

pub table Side | word: Str | sign: Str {
  older        | "removed" | "-"
  newer        | "added"   | "+"
}

// `buffer_size` is for each read or write of a temporary file.
pub data CompareLimits { buffer_size: Size, records: RecordLimits }

// A comparison's temporary files come after those of its sorts.
type File = older | newer | open_sections | waiting | path | pairs

pub const file_count = sorter.file_count + File.all.size

fn File.spill(self, limits: CompareLimits) -> Spill {
  Spill.new(sorter.file_count + Int(self), limits.buffer_size)
}

pub fn Side.outliner(self, max_part: Size, limits: CompareLimits) -> Outliner {
  file: File = if self is :older { :older } else { :newer }
  Outliner.new(file.spill(limits), File.open_sections.spill(limits), max_part, limits.buffer_size)
}

type Walk {
  outlines: Outlines,
  collation: Collation,
  pairer: Pairer,
  waiting: Spill,  // a stack of children to go on with, each with the size of its path
  path: Spill,     // a space, a key and any bracket for each level
  path_reader: Reader,
  buffer_size: Size,
  differs: Bool = false,
}

// Passes on the report, and returns whether it has anything in it. `collation` is the one that both
// exports were sorted with.
pub fn report(
  take outlines: Outlines,
  collation: Collation,
  limits: CompareLimits,
  add: fn([u8]) fails io.Error,
) -> Bool {
  top = Sides { older: outlines.older.top(), newer: outlines.newer.top() }
  var walk = Walk {
    outlines,
    collation,
    pairer: Pairer.new(File.pairs.spill(limits), limits.records),
    waiting: File.waiting.spill(limits),
    path: File.path.spill(limits),
    path_reader: Reader.new(nothing, limits.buffer_size),
    buffer_size: limits.buffer_size,
  }

  put_off(edit walk.waiting, top, 0)
  while walk.resume() is some(children) { walk.visit(children, add) }
  walk.differs
}

fn put_off(edit waiting: Spill, children: Sides, path_size: Size) {
  Sides { older, newer } = children
  if older.size() + newer.size() == 0 { return }
  waiting.push([older.start, older.end, newer.start, newer.end, path_size])
}

fn Walk.resume(edit self) -> Sides? {
  if @waiting.size() == 0 { return none }
  [older_start, older_end, newer_start, newer_end, path_size] = @waiting.pop<5>()
  @path.truncate(path_size)
  Sides {
    older: Extent { start: older_start, end: older_end },
    newer: Extent { start: newer_start, end: newer_end },
  }
}

// What comes first among some children. A clash is two of different kinds that have the same key.
type Next = lone(Side, Child) | pair(Child, Child) | clash(Child, Child)

// Either both sides are in key order, or they're in step, or one of them is empty.
inline fn Walk.next(edit self, children: Sides) -> Next? {
  (older, newer) = (@outlines.older.first(children.older), @outlines.newer.first(children.newer))
  was = older else return :lone(:newer, try newer)
  now = newer else return :lone(:older, was)
  (old_key, new_key) = (@outlines.older.bytes(was.key), @outlines.newer.bytes(now.key))
  if old_key == new_key {
    if was.kind == now.kind { :pair(was, now) } else { :clash(was, now) }
  } else if @collation.is_before(old_key, new_key) {
    :lone(:older, was)
  } else {
    :lone(:newer, now)
  }
}

// At a section, it puts off the rest of the children and goes on with that section's own.
simd fn Walk.visit(edit self, children: Sides, add: fn([u8]) fails io.Error) {
  var rest = children
  while @next(rest) is some(next) {
    match next {
      :lone(side, child) => {
        if side is :older {
          rest.older.start = child.whole.end
        } else {
          rest.newer.start = child.whole.end
        }

        if child.kind is :entry {
          @write_entry(side.word, side, child, add)
          @write_text(side, child.body(), add)
        } else {
          @enter(side, child, rest)
          @write_change(side.word, add)
          rest = only(side, child.body())
        }
      }
      :pair(was, now) => {
        (rest.older.start, rest.newer.start) = (was.whole.end, now.whole.end)
        bodies = Sides { older: was.body(), newer: now.body() }
        if was.kind is not :entry {
          @enter(:older, was, rest)
          if was.kind is :ordered and not @outlines.are_in_step(bodies) {
            return @put_off_in_sequence(bodies, add)
          }

          rest = copy bodies
        } else if not @is_same_text(bodies) {
          @write_entry("changed", :older, was, add)
          @write_text(:older, bodies.older, add)
          @write_text(:newer, bodies.newer, add)
        }
      }
      :clash(was, now) => {
        (rest.older.start, rest.newer.start) = (was.whole.end, now.whole.end)
        put_off(edit @waiting, rest, @path.size())
        put_off(edit @waiting, only(:newer, now.whole), @path.size())
        rest = only(:older, was.whole)
      }
    }
  }
}

fn only(side: Side, children: Extent) -> Sides {
  match side {
    :older => Sides { older: children, newer: nothing }
    :newer => Sides { older: nothing, newer: children }
  }
}

fn Walk.enter(edit self, side: Side, section: Child, rest: Sides) {
  put_off(edit @waiting, rest, @path.size())
  @add_to_path(side, section)
}

fn Walk.add_to_path(edit self, side: Side, child: Child) {
  edit outline = if side is :older { @outlines.older } else { @outlines.newer }
  outline.hold(child.key)
  @path.add(" ")
  @path.add(outline.bytes(child.key))
  @path.add(child.kind.suffix)
}

fn Walk.put_off_in_sequence(edit self, children: Sides, add: fn([u8]) fails io.Error) {
  path_size = @path.size()
  is_reordered =
    @pairer.pair(edit @outlines, children, sides => put_off(edit @waiting, sides, path_size))
  if is_reordered { @write_change("reordered", add) }
}

inline fn Walk.is_same_text(edit self, texts: Sides) -> Bool {
  if texts.older.size() != texts.newer.size() { return false }
  var rest = texts
  while rest.older.size() > 0 {
    older = @outlines.older.first_part(rest.older)
    newer = Extent { start: rest.newer.start, end: rest.newer.start + older.size() }
    @outlines.newer.hold(newer)
    if @outlines.older.bytes(older) != @outlines.newer.bytes(newer) { return false }
    (rest.older.start, rest.newer.start) = (older.end, newer.end)
  }

  true
}

fn Walk.write_change(edit self, word: Str, add: fn([u8]) fails io.Error) {
  @differs = true
  add(word)
  @path_reader.jump_to(@path.all())
  while not @path_reader.is_finished() {
    size = min(@path_reader.remaining().size(), @buffer_size)
    @path_reader.advance(@path, size)
    add(@path_reader.last(size))
  }

  add("\n")
}

fn Walk.write_entry(edit self, word: Str, side: Side, entry: Child, add: fn([u8]) fails io.Error) {
  path_size = @path.size()
  @add_to_path(side, entry)
  @write_change(word, add)
  @path.truncate(path_size)
}

fn Walk.write_text(edit self, side: Side, text: Extent, add: fn([u8]) fails io.Error) {
  edit outline = if side is :older { @outlines.older } else { @outlines.newer }
  var rest = text, is_line_start = true
  while rest.size() > 0 {
    part = outline.first_part(rest)
    var bytes = outline.bytes(part)
    while not bytes.is_empty() {
      if is_line_start { add(side.sign) }
      line = bytes.first_items(bytes.find_or_end('\n') + 1)
      add(line)
      (bytes, is_line_start) = (bytes[line.size..], line.last() == '\n')
    }

    rest.start = part.end
  }
}
