// These tests run the real main on a simulated machine. Plain sorts are here, with the helpers that
// main_compare.tests, main_natural.tests and watch.tests share.
import server/scenarios {
  CommandResult, check_all_or_nothing, main_host, read_file, read_file_bytes, run_command,
  set_disk_fault, start_command, write_file,
}

pub const unsorted = "! v1\n# z\nz [\n  b = 1\n  | more\n  a = 2\n]\nm \{\n  d = 3\n  c = 4\n}\n"
pub const sorted = "! v1\nm \{\n  c = 4\n  d = 3\n}\n# z\nz [\n  b = 1\n  | more\n  a = 2\n]\n"

pub fn with_tool(scene: fn()) {
  scenarios.run(main, autostart: false, files: [("in", unsorted)], scene)
}

pub fn refusal(line: Int, message: Str) -> CommandResult {
  CommandResult { exit_code: 1, stderr: "nestsort: line {line}: {message}\n" }
}

pub fn entries(keys: Str) -> Text { keys.words().map(key => "{key} = x\n").join("") }

// With 4M there are no workers. With 8M there are two, and a large file has a stripe for each.
pub const memories: List<Text> = ["4M", "8M"]

pub fn large_file(keys: Str) -> Text {
  entry = " = {"x".repeat(996)}\n"
  keys.chars
    .map(key => "{key} [\n" + List.filled_by(760, n => "{n}{entry}").join("") + "]\n")
    .join("")
}

// With 4M a comparison has no workers, and with 24M it has two.
pub const compare_memories: List<Text> = ["4M", "24M"]

test "the large file is read as those budgets say" {
  size = large_file("cba").size
  (small, roomy) = (Budget.of(4 << 20), Budget.of(8 << 20))
  expect size > small.tree.text and not small.suits_stripes(size)
  expect roomy.suits_stripes(size) and roomy.stripes.workers == 2
  expect size > roomy.stripes.size + 2 * roomy.stripes.window
}

test "the large file is compared as those budgets say" {
  size = large_file("cba").size
  (small, roomy) = (CompareBudget.of(4 << 20).sort, CompareBudget.of(24 << 20).sort)
  expect size > small.tree.text and not small.suits_stripes(size)
  expect roomy.suits_stripes(size) and roomy.stripes.workers == 2
}

test "it sorts a file or standard input, and prints or saves the result" with scenarios {
  with_tool(() => {
    expect run_command("in") == CommandResult { stdout: sorted }
    expect run_command("", input: unsorted) == CommandResult { stdout: sorted }
    expect run_command("in --memory 4M") == CommandResult { stdout: sorted }
    expect run_command("in -o in") == CommandResult {}
    expect read_file("in") == sorted
  })
}

test "a file that nobody changes is sorted in place, and then stays as it is" with scenarios {
  with_tool(() => {
    write_file("f", "k2 = old\nk10 = old\n# First.\nk1 = old\n")
    expect run_command("f -o f") == CommandResult {}
    expect run_command("f") == CommandResult { stdout: "# First.\nk1 = old\nk10 = old\nk2 = old\n" }
    expect read_file("f") == "# First.\nk1 = old\nk10 = old\nk2 = old\n"
  })
}

test "a blank line moves with the section below, and last comments stay last" with scenarios {
  with_tool(() => {
    input = "! v1\nb \{\n  y = 2\n  x = 1\n  # The end of b\n}\n\n# About a\na \{\n}\n# The end\n"
    stdout = "! v1\n\n# About a\na \{\n}\nb \{\n  x = 1\n  y = 2\n  # The end of b\n}\n# The end\n"
    expect run_command("", input: input) == CommandResult { stdout }
  })
}

test "a byte-order mark stays at the top, and a last line gets an ending" with scenarios {
  with_tool(() => {
    expect run_command("", input: "\u{feff}b = 2\r\na = 1")
      == CommandResult { stdout: "\u{feff}a = 1\r\nb = 2\r\n" }
  })
}

test "long keys that start alike are sorted by how they end" with scenarios {
  with_tool(() => {
    start = "7".repeat(300)
    write_file("f", entries("{start}9 {start}10 {start} {start}100 {start}2"))
    expect run_command("f")
      == CommandResult { stdout: entries("{start} {start}10 {start}100 {start}2 {start}9") }
    expect run_command("--natural f")
      == CommandResult { stdout: entries("{start} {start}2 {start}9 {start}10 {start}100") }

    key = "x".repeat(300)
    write_file("f", "{key}b = 1\n{key}a = 2\n{key}b = 3\n")
    expect run_command("-m 4M f") == CommandResult {
      stdout: "{key}a = 2\n{key}b = 1\n{key}b = 3\n",
      stderr: "nestsort: line 3: duplicate key \"{key[..200]}...\", first on line 1\n",
    }
  })
}

test "duplicates are reported on standard error" with scenarios {
  with_tool(() => {
    expect run_command("", input: "b = 2\na = 0\nb = 1\n") == CommandResult {
      stdout: "a = 0\nb = 2\nb = 1\n",
      stderr: "nestsort: line 3: duplicate key \"b\", first on line 1\n",
    }

    expect run_command("", input: "a=\n".repeat(1000)).stderr.lines().size == 999
  })
}

test "an entry and a section with one key are duplicates, even in an ordered section"
    with scenarios {
  with_tool(() => {
    top = "talk [\n  z = 1\n  a = 2\n  z \{\n"
    expect run_command("", input: "{top}    y = 3\n    x = 4\n  }\n]\n") == CommandResult {
      stdout: "{top}    x = 4\n    y = 3\n  }\n]\n",
      stderr: "nestsort: line 4: duplicate key \"z\", first on line 2\n",
    }
  })
}

test "a missing file or a wrong option exits with 2" with scenarios {
  with_tool(() => {
    expect run_command("x")
      == CommandResult { exit_code: 2, stderr: "nestsort: \"x\": no such file or folder\n" }
    expect run_command("--fast").exit_code == 2
    for size in ["3M", "4194303", "lots"] {
      expect run_command("in --memory {size}").stderr.contains("a size of at least 4M")
    }
  })
}

test "a reader that goes away ends the tool with 141" with scenarios {
  with_tool(() => {
    process = start_command("in")
    process.close_output()
    expect process.wait_for_exit(1m) == 141
  })
}

test "a mistake in the input exits with 1, and writes nothing" with scenarios {
  with_tool(() => {
    stderr = "nestsort: line 2: this section is never closed\n"
    refused = CommandResult { exit_code: 1, stderr }
    expect run_command("", input: "a=\nb \{\n") == refused
    expect run_command("-o in", input: "a=\nb \{\n") == refused
    expect read_file("in") == unsorted
  })
}

test "a file with the wrong closing bracket isn't sorted in place" with scenarios {
  with_tool(() => {
    check_refused(
      "talk [\n  b = 1\n}\n",
      refusal(3, "this bracket doesn't match the one that opened the section"),
    )
  })
}

test "the limit on a key counts its sign, and the spaces before that" with scenarios {
  with_tool(() => {
    key = "k".repeat(8190)
    expect run_command("-m 4M", input: "{key} = x\na = y\n")
      == CommandResult { stdout: "a = y\n{key} = x\n" }
    expect run_command("-m 4M", input: "{key}k=x\n") == CommandResult { stdout: "{key}k=x\n" }
    expect run_command("-m 4M", input: "a = y\n{key}k = x\n")
      == refusal(2, "the key or its indentation is too long for this --memory")
  })
}

// Each character takes `width` bytes, as in UTF-16 or UTF-32.
fn widened(text: Str, width: Size, is_big_endian: Bool = false) -> List<u8> {
  text.char_list().flat_map(char => {
    bytes = u32(Int(char)).le_bytes()
    if is_big_endian { bytes[..width].reversed() } else { copy bytes[..width] }
  })
}

const zero_message = "a zero byte can't be in a line. If this is UTF-16, convert it to UTF-8"

// However it's read, the file gets this answer, and isn't saved over.
fn check_refused(contents: [u8], expected: CommandResult) {
  write_file("f", contents)
  for memory in ["4M", "8M", "64M"] {
    expect run_command("f -m {memory} -o f") == expected
    expect run_command("f -m {memory}") == expected
    expect run_command("-m {memory}", input: contents) == expected
    expect read_file_bytes("f") is some(kept) and kept == contents
  }
}

test "a UTF-16 or UTF-32 export is refused, and left as it was" with scenarios {
  text = each("", "\u{feff}")
    + each("b = Two\r\na = One", "b = Two\na = One\n", "menu \{\r\n  b = Two\r\n  a = One\r\n}\r\n")
  export = widened(text, each(2, 4), is_big_endian: each(false, true))
  with_tool(() => check_refused(export, refusal(1, zero_message)))
}

test "a zero byte is refused at its line, unless an earlier one is wrong" with scenarios {
  with_tool(() => {
    further = "    | {"and more ".repeat(10)}\u{0} text\n"
    check_refused("menu \{\n  b = Two\n  a = One\n{further}}\n", refusal(4, zero_message))
    check_refused(
      "a = 1\nno sign here\n# \u{0}\n",
      refusal(2, "expected `key = text`, a section's bracket or a comment"),
    )
  })
}

const cr_message = "lines have to end in LF or CR LF, not in CR alone"

test "a file whose lines end in CR alone is refused, and left as it was" with scenarios {
  with_tool(() => check_refused("b = 2\ra = 1\ra = 3\r", refusal(1, cr_message)))
}

test "a CR is kept if the file has an LF, or if it's the last byte" with scenarios {
  with_tool(() => {
    expect run_command("", input: "b = two\rparts\r\na = 1\r\n")
      == CommandResult { stdout: "a = 1\r\nb = two\rparts\r\n" }
    expect run_command("", input: "a = 1\r") == CommandResult { stdout: "a = 1\r\n" }
  })
}

test "a file that spills is printed or saved" with scenarios {
  memory = memories[each(0..2)]
  with_tool(() => {
    long = "b = {"x".repeat(2_000_000)}\n"
    (large, expected) =
      each((large_file("cba"), large_file("abc")), ("{long}a = y\n", "a = y\n{long}"))
    write_file("large", large)
    expect run_command("large -m {memory}") == CommandResult { stdout: expected }
    expect run_command("large -m {memory} -o large") == CommandResult {}
    expect read_file("large") == expected
  })
}

test "a full disk stops a sort that spills, and leaves the file as it was" with scenarios {
  memory = memories[each(0..2)]
  with_tool(() => {
    large = each(large_file("cba"), "b = {"x".repeat(2_000_000)}\na = y\n")
    write_file("large", large)
    set_disk_fault(:full)
    for command in ["large -m {memory}", "large -m {memory} -o large"] {
      result = run_command(command)
      expect result.exit_code == 2 and result.stdout == ""
      expect result.stderr.contains("full") or result.stderr.contains("space")
    }

    expect read_file("large") == large
  })
}

test "a disk that fills as the result is saved leaves the file as it was" with scenarios {
  memory = memories[each(0..2)]
  with_tool(() => {
    large = large_file("cba")
    write_file("large", large)

    // This is enough for the temporary files, as printing shows, but not for the result as well.
    room = large.size * 3 / 2
    main_host().edit_disk(disk => { disk.free_bytes = room })
    if each(false, true) {
      expect run_command("large -m {memory}") == CommandResult { stdout: large_file("abc") }
    } else {
      expect run_command("large -m {memory} -o large")
        == CommandResult { exit_code: 2, stderr: "nestsort: \"large\": the disk is full\n" }
    }

    expect read_file("large") == large
  })
}

test "whatever fails, a file that's sorted in place is the old one or the new one" with scenarios {
  with_tool(() => check_all_or_nothing("in -o in"))
}

test "whatever fails, a file that workers sort in place is the old one or the new one"
    with scenarios {
  set_time_limit(120s)
  with_tool(() => {
    write_file("large", large_file("cba"))
    check_all_or_nothing("large -m 8M -o large")
  })
}
