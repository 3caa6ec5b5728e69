// Makes up translation files, and sorts and compares them in the plainest way. It uses none of the
// program's code.
import random

// An entry is all in its `top`. A section's `bottom` has its last comments and its closing line.
pub data Item {
  key: Text,
  comments: Text = "",
  top: Text,
  children: List<Item> = [],
  bottom: Text = "",
  is_ordered: Bool = false,
}

pub data Duplicate { key: Text, line: Int, first_line: Int }

pub fn text(item: Item) -> Text {
  item.comments + item.top + item.children.map(child => text(child)).join("") + item.bottom
}

// Keys are in natural order when these are in order. Every number is padded to one width, so that
// its bytes compare as its value does. Keys that tie go by their own bytes.
pub fn natural_rank(key: [u8], width: Size = 32) -> (List<u8>, List<u8>) {
  runs = key.chunks_by(byte => '0' <= byte <= '9')
  padded = runs.flat_map(run => {
    concat(["0".repeat(if '0' <= run[0] <= '9' { width - run.size } else { 0 }), run])
  })

  (padded, copy key)
}

pub fn rank(key: [u8], is_natural: Bool, width: Size = 32) -> (List<u8>, List<u8>) {
  if is_natural { natural_rank(key, width) } else { (copy key, copy key) }
}

// These have numbers of many sizes, with and without leading zeros, among the bytes on either side
// of the digits. None is over 28 bytes.
pub fn numbered_key(edit rng: random.Rng) -> Text {
  parts = ["0", "00", "1", "2", "9", "10", "9999999", "1000000", "/", ":", "step", "é"]
  kinds = [3, 8, 12, 12][rng.below(4)]
  List.filled_by(1 + rng.below(4), _ => parts[rng.below(kinds)]).join("")
}

pub fn sorted(item: Item, is_natural: Bool = false) -> Item {
  var children = List<Item>()
  for child in item.children {
    own = rank(child.key, is_natural)
    at = children.count(earlier => item.is_ordered or rank(earlier.key, is_natural) <= own)
    children.insert(at, sorted(child, is_natural))
  }

  Item { ..item, children }
}

// Another export of the same strings. Duplicates stay in their order, since it's part of their
// meaning.
pub fn shuffled(item: Item, edit rng: random.Rng) -> Item {
  var children = List<Item>(), keys = Set.of(item.children.map(child => child.key)).keys()
  for child in item.children { children.push(shuffled(child, edit rng)) }
  rng.shuffle(edit keys)
  if not item.is_ordered {
    children.sort_by(child => keys.find(child.key) else panic("it's there"))
  }

  Item { ..item, children }
}

// Lists the duplicates in `item`, which starts after `lines_above` lines.
pub fn duplicates(item: Item, lines_above: Int = 0, is_natural: Bool = false) -> List<Duplicate> {
  var inner = List<Duplicate>(), own = List<Duplicate>(), first_lines = Map<Text, Int>()
  var above = lines_above + item.comments.count("\n") + item.top.count("\n")
  for child in item.children {
    line = above + child.comments.count("\n") + 1
    first_line = first_lines.get_or_insert(child.key, line)
    if first_line != line { own.push(Duplicate { key: child.key, line, first_line }) }
    inner.append(duplicates(child, above, is_natural))
    above += text(child).count("\n")
  }

  inner + own.sorted_by(duplicate => rank(duplicate.key, is_natural))
}

// What follows the key in a path, which also tells the three kinds apart.
fn bracket(item: Item) -> Text {
  if item.bottom.is_empty() { "" } else if item.is_ordered { " [" } else { " \{" }
}

fn signed_text(item: Item, sign: Str) -> Text {
  var signed = ""
  if not bracket(item).is_empty() { return signed }
  for at, line in item.top.trim_suffix("\n").split('\n').list() {
    after = line.cut(if at == 0 { '=' } else { '|' }).1 else panic("it has a sign")
    signed.add("{sign}{after.trim_suffix("\r")}\n")
  }

  signed
}

fn lone_changes(item: Item, above: Str, word: Str, sign: Str, is_natural: Bool) -> Text {
  path = "{above} {item.key}{bracket(item)}"
  children = if item.is_ordered {
    item.children
  } else {
    item.children.sorted_by(c => rank(c.key, is_natural))
  }

  "{word}{path}\n{signed_text(item, sign)}"
    + children.map(child => lone_changes(child, path, word, sign, is_natural)).join("")
}

// A child's key, and how many times that key has come before it.
fn identities(item: Item) -> List<(Text, Int)> {
  List.filled_by(item.children.size, at => {
    key = item.children[at].key
    (copy key, item.children[..at].count(child => child.key == key))
  })
}

// The report on two files, or on two sections that are paired.
pub fn changes(older: Item, newer: Item, path: Str = "", is_natural: Bool = false) -> Text {
  (old_ids, new_ids) = (identities(older), identities(newer))
  var removals = Map<(Text, Int), Text>(), others = Map<(Text, Int), Text>()
  var partners = List<Int>()
  for at, child in older.children {
    removals[old_ids[at]] = lone_changes(child, path, "removed", "-", is_natural)
  }

  for at, child in newer.children {
    id = new_ids[at]
    if old_ids.find(id) is some(partner) and bracket(older.children[partner]) == bracket(child) {
      partners.push(partner)
      removals[id] = ""
      others[id] = pair_changes(older.children[partner], child, path, is_natural)
    } else {
      others[id] = lone_changes(child, path, "added", "+", is_natural)
    }
  }

  if older.is_ordered {
    reordered = if partners.is_sorted() { "" } else { "reordered{path}\n" }
    return reordered + removals.values().join("") + others.values().join("")
  }

  ids = Set.of(old_ids + new_ids).keys().sorted_by(id => (rank(id.0, is_natural), id.1))
  ids.map(id => "{removals.get(id) else ""}{others.get(id) else ""}").join("")
}

fn pair_changes(older: Item, newer: Item, above: Str, is_natural: Bool) -> Text {
  path = "{above} {older.key}{bracket(older)}"
  if not bracket(older).is_empty() { return changes(older, newer, path, is_natural) }
  if signed_text(older, "") == signed_text(newer, "") { return "" }
  "changed{path}\n{signed_text(older, "-")}{signed_text(newer, "+")}"
}

// `nesting` is the percentage of items that are sections, and `max_text` the longest text or
// comment.
type Maker {
  rng: random.Rng,
  items_left: Int,
  nesting: Int,
  width: Int,
  max_text: Int,
  is_numbered: Bool,
}

pub fn made_up_file(seed: Int, max_text: Int, is_numbered: Bool = false) -> Item {
  var rng = random.new(seed)
  items_left = rng.below(120)
  nesting = [0, 10, 40, 90][rng.below(4)]
  width = [2, 5, 40][rng.below(3)]
  var maker = Maker { rng, items_left, nesting, width, max_text, is_numbered }
  top = maker.pick(["", "\u{feff}"]) + maker.pick(["", "! v1\n", "\n! v1\n\n!{maker.words()}\n"])
  var children = List<Item>()
  while maker.items_left > 0 { children.push(maker.item(0)) }
  Item { key: "", top, children, bottom: maker.comments() }
}

// A later export of the same strings, with anything from no edits to many.
pub fn edited(file: Item, seed: Int, max_text: Int, is_numbered: Bool = false) -> Item {
  var maker = Maker {
    rng: random.stream(seed, 2),
    items_left: 40,
    nesting: 40,
    width: 3,
    max_text,
    is_numbered,
  }

  rarity = [8, 20, 100][maker.rng.below(3)]
  shuffled(maker.edited(file, rarity), edit maker.rng)
}

fn Maker.edited(edit self, item: Item, rarity: Int) -> Item {
  var children = List<Item>()
  for child in item.children {
    match @rng.below(rarity) {
      0 => {}
      1 => children.append([@item(0), copy child])
      2 => children.push(@item_with(child.key, 0))
      3 => children.insert(@rng.below(children.size + 1), @edited(child, rarity))
      4 => children.push(Item { ..child, top: child.top.replace("1\n", "2\n") })
      5 => children.push(Item { ..child, top: child.top.replace("\r\n", "\n"), comments: "" })
      else => children.push(@edited(child, rarity))
    }
  }

  Item { ..item, children }
}

fn Maker.item(edit self, depth: Int) -> Item {
  // With its indentation and its bracket, this has to fit the tiny budgets' limit on a key.
  if @is_numbered {
    return @item_with(numbered_key(edit @rng).first_bytes(26), depth)
  }

  // These have long shared starts, keys that start others, and the lowest byte that's allowed.
  key = @pick(["k", "menu.", "menu.file.recent.", "é"])
    + @pick(["", "a", "b", "a b", "a\u{1}", "abc"])
    + @pick(["", "", "1", "2", "\u{1}"])
  @item_with(key, depth)
}

fn Maker.item_with(edit self, key: Str, depth: Int) -> Item {
  @items_left -= 1
  comments = @comments()
  start = @pick(["", "  ", "\t"]) + key + @pick(["", " "])
  if depth == 40 or @rng.below(100) >= @nesting {
    var top = "{start}={@words()}{@ending()}"
    while @rng.below(5) == 0 { top.add(" |{@words()}{@ending()}") }
    return Item { key, comments, top }
  }

  is_ordered = @rng.below(3) == 0
  (opener, closer) = if is_ordered { ("[", "]") } else { ("\{", "}") }
  var children = List<Item>()
  for _ in 0..@rng.below(@width + 1) {
    if @items_left > 0 { children.push(@item(depth + 1)) }
  }

  top = "{start}{opener}{@ending()}"
  Item { key, comments, top, children, bottom: "{@comments()} {closer}{@ending()}", is_ordered }
}

fn Maker.comments(edit self) -> Text {
  var comments = ""
  while @rng.below(3) == 0 { comments.add(@pick(["#{@words()}", "", "\t"]) + @ending()) }
  comments
}

fn Maker.words(edit self) -> Text {
  size = @rng.below(if @rng.below(10) == 0 { @max_text } else { 8 })
  @pick(["", " ", "= }", "# ["]) + "x".repeat(size) + "{@rng.below(1000)}"
}

fn Maker.ending(edit self) -> Text { @pick(["\n", "\n", "\r\n", " \n"]) }

fn Maker.pick(edit self, choices: [Str]) -> Text { choices[@rng.below(choices.size)] }
