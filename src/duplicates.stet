// Tells the user about keys that a section has more than once.
import printf
import system

// A section's duplicates are found when it closes, in the order of their keys.
pub port Duplicates {
  found(key: [u8], line: Int, first_line: Int)

  // The duplicates that are found from now on are said to be in this file.
  name_file(name: Str)

  // Returns whether all of the messages were written.
  finish() -> Bool
}

const max_shown_key = 200
const max_buffered = 16 * 1024

// A file that was exported twice has millions of duplicates, so their lines are written in batches.
pub locked type DuplicateMessages {
  prefix: Text = "nestsort",
  buffer: Text = "",
  is_incomplete: Bool = false,
}

pub fn DuplicateMessages.new() -> DuplicateMessages { DuplicateMessages {} }

pub DuplicateMessages is Duplicates {
  fn found(edit self, key: [u8], line: Int, first_line: Int) {
    @buffer.add(
      "{@prefix}: line {line}: duplicate key \"{shown(key)}\", first on line {first_line}\n"
    )
    if @buffer.size >= max_buffered { @flush() }
  }

  fn name_file(edit self, name: Str) { @prefix = "nestsort: {system.unquoted_line(name)}" }

  fn finish(edit self) -> Bool {
    @flush()
    not @is_incomplete
  }
}

fn DuplicateMessages.flush(edit self) {
  if @buffer.is_empty() { return }
  if Stderr.write(@buffer) is :failed(_) { @is_incomplete = true }
  @buffer.clear()
}

fn shown(key: [u8]) -> Text {
  if key.size <= max_shown_key { return printf.replace_control_chars(key.utf8_lossy()) }
  printf.replace_control_chars(key[..max_shown_key].trim_partial_char().utf8_lossy()) + "..."
}

expect shown("größe") == "größe"
expect shown("a\u{1b}[2Jb") == "a\u{fffd}[2Jb"
expect shown("€".repeat(1000)) == "€".repeat(66) + "..."
