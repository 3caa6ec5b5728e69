// What counts in an export: its keys, kinds and texts, with the children in their sorted order.
//
// Each child is a head, its key and then its body. An entry's body is the lines of its text, each
// ended by an LF, and a section's is its children. The head has the size of the whole child, so a
// section can be passed over without being read.
import ./lines { Lines }
import ./spill { Extent, Spill }
import ./syntax { Key, Line, Mistake }

// `suffix` is what follows a key in a path.
pub table Kind | suffix: Str {
  entry        | ""
  sorted       | " \{"
  ordered      | " ["
}

// The child's size, and then four times its key's size plus its kind.
const head_size = 8 + 4

// Makes an outline from a sorted export, which may be given to it in pieces of any size.
pub type Outliner {
  input: Lines,
  taken: Size = 0,  // how much of the input's text has been dealt with
  spill: Spill,
  open: Spill,               // a stack of where the open sections start
  entry: Int? = none,        // where the entry starts that may still be continued
  is_in_text: Bool = false,  // whether the rest of a long line belongs to that entry
}

// `max_part` is the one that the export was sorted with.
pub fn Outliner.new(
  take spill: Spill,
  take open: Spill,
  max_part: Size,
  read_size: Size,
) -> Outliner {
  require read_size > 0

  Outliner { input: Lines.new(max_part + read_size, max_part), spill, open }
}

pub fn Outliner.add(edit self, text: [u8]) {
  var at = 0
  while at < text.size {
    _ = @input.read((edit into) => {
      part = text[at..].first_items(into.size)
      into[..part.size].copy_from(part)
      at += part.size
      part.size
    })

    @add_lines() catch Mistake(_) { panic("the sort has accepted each of these lines") }
    if @taken > 0 { @input.drop_first(replace(edit @taken, 0)) }
  }
}

simd fn Outliner.add_lines(edit self) {
  loop {
    start = @input.next()
    if @is_in_text { @add_text(start else @input.at) } else { @taken = start else @input.at }
    if start is none { return }
    @add_line()
  }
}

inline fn Outliner.add_line(edit self) {
  match @classify() {
    :entry(key) => {
      @end_entry()
      @entry = @start_child(:entry, key)
      @start_text(@taken + key.end, '=')
    }
    :continuation => @start_text(@taken, '|')
    :opener(key, order) => {
      @end_entry()
      start = @start_child(if order is :sorted { :sorted } else { :ordered }, key)
      @open.push([start])
    }
    :closer(_) => {
      @end_entry()
      [start] = @open.pop<1>()
      @end_child(start)
    }
    :blank | :comment | :header => {}
  }
}

inline fn Outliner.classify(self) -> Line {
  line = @input.line(@taken)
  head = @input.text[@taken..@taken + syntax.head_size]
  match syntax.classify_common(head, min(line.size, syntax.head_size)) {
    :entry(key) => :entry(key)
    :comment => :comment
    :continuation => :continuation
    :other => syntax.classify(line)
  }
}

// Returns the child's address. Its size is left for `end_child`.
inline fn Outliner.start_child(edit self, kind: Kind, key: Key) -> Int {
  start = @spill.end()
  @spill.spare().store_le32(8, u32(4 * (key.end - key.start) + Int(kind)))
  @spill.keep(head_size)
  @spill.add_key(@input.text, @taken + key.start, @taken + key.end)
  start
}

inline fn Outliner.end_child(edit self, start: Int) {
  @spill.rewrite(start, u64(@spill.end() - start).le_bytes())
}

inline fn Outliner.end_entry(edit self) {
  if @entry.take() is some(start) { @end_child(start) }
}

// Only blanks are between `from` and the sign.
inline fn Outliner.start_text(edit self, from: Size, sign: u8) {
  var at = from
  while @input.text[at] != sign { at += 1 }
  @taken = at + 1
  @add_text(@input.at)
}

// Adds the line's text up to `end`. A CR there has to wait, since an LF may follow it.
inline fn Outliner.add_text(edit self, end: Size) {
  text = @input.text[@taken..end]
  has_ended = text.last() == '\n'
  var size = text.size - Int(has_ended)
  if size > 0 and text[size - 1] == '\r' { size -= 1 }
  @spill.add_range<lines.text_padding>(@input.text, @taken, @taken + size)
  if has_ended {
    @spill.spare()[0] = '\n'
    @spill.keep(1)
  }

  (@taken, @is_in_text) = (if has_ended { end } else { @taken + size }, not has_ended)
}

// `read_size` is the most that the outline reads at once, unless a key is longer.
pub fn Outliner.finish(take self, read_size: Size) -> Outline {
  @end_entry()
  var window = List<u8>()
  window.reserve_exact(max(read_size, head_size + @input.max_part))
  Outline { spill: take @spill, max_read: read_size, window }
}

// Where a child is in its outline.
pub data Child { kind: Kind, whole: Extent, key: Extent }

pub fn Child.body(self) -> Extent { Extent { start: @key.end, end: @whole.end } }

// What's read after a jump. It doubles for as long as the reads go forward.
const min_read = 256

pub type Outline {
  spill: Spill,
  max_read: Size,
  window: List<u8>,
  held: Extent = Extent { start: 0, end: 0 },  // what's in the window
}

// The children at the top of the export.
pub fn Outline.top(self) -> Extent { @spill.all() }

// Returns the first of some children that are side by side, and holds its key.
pub inline fn Outline.first(edit self, children: Extent) -> Child? {
  if children.size() == 0 { return none }
  start = children.start
  head = Extent { start, end: start + head_size }
  @hold(head)
  (size, number) = (Int(@bytes(head).load_le64(0)), Int(@bytes(head).load_le32(8)))
  key = Extent { start: head.end, end: head.end + (number >> 2) }
  @hold(Extent { start, end: key.end })
  Child { kind: Kind.all[number & 3], whole: Extent { start, end: start + size }, key }
}

// Holds as much of the start of a text as is read at once, and returns where that is.
pub inline fn Outline.first_part(edit self, text: Extent) -> Extent {
  part = Extent { start: text.start, end: min(text.end, text.start + @max_read) }
  @hold(part)
  part
}

// Brings a key or a part of a text into memory, which may push out what was held before.
pub inline fn Outline.hold(edit self, extent: Extent) {
  if extent.start < @held.start or extent.end > @held.end { @load(extent) }
}

// The extent has to be held.
pub inline fn Outline.bytes(self, extent: Extent) -> [u8] {
  @window[..@held.size()][extent.start - @held.start..extent.end - @held.start]
}

fn Outline.load(edit self, extent: Extent) {
  is_forward = @held.start <= extent.start <= @held.end + @held.size()
  ahead = min(if is_forward { max(2 * @held.size(), min_read) } else { min_read }, @max_read)
  size = min(max(extent.size(), ahead), @spill.end() - extent.start)
  @window.grow_to(size, 0)
  @spill.read(extent.start, edit @window[..size])
  @held = Extent { start: extent.start, end: extent.start + size }
}
