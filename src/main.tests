// These tests run the real main on a simulated machine.
import file_details
import sim
import server/scenarios {
  CommandResult, check_all_or_nothing, main_host, read_file, read_file_bytes, run_command,
  set_disk_fault, start_command, wait, wait_for, write_file,
}

const unsorted = "! v1\n# z\nz [\n  b = 1\n  | more\n  a = 2\n]\nm \{\n  d = 3\n  c = 4\n}\n"
const sorted = "! v1\nm \{\n  c = 4\n  d = 3\n}\n# z\nz [\n  b = 1\n  | more\n  a = 2\n]\n"

fn with_tool(scene: fn()) {
  scenarios.run(main, autostart: false, files: [("in", unsorted)], scene)
}

test "it sorts a file or standard input, and prints or saves the result" with scenarios {
  with_tool(() => {
    expect run_command("in") == CommandResult { stdout: sorted }
    expect run_command("", input: unsorted) == CommandResult { stdout: sorted }
    expect run_command("in --memory 4M") == CommandResult { stdout: sorted }
    expect run_command("in -o in") == CommandResult {}
    expect read_file("in") == sorted
  })
}

test "a mistake in the input exits with 1, and writes nothing" with scenarios {
  with_tool(() => {
    stderr = "nestsort: line 2: this section is never closed\n"
    refused = CommandResult { exit_code: 1, stderr }
    expect run_command("", input: "a=\nb \{\n") == refused
    expect run_command("-o in", input: "a=\nb \{\n") == refused
    expect read_file("in") == unsorted
  })
}

// Each character takes `width` bytes, as in UTF-16 or UTF-32.
fn widened(text: Str, width: Size, is_big_endian: Bool = false) -> List<u8> {
  text.char_list().flat_map(char => {
    bytes = u32(Int(char)).le_bytes()
    if is_big_endian { bytes[..width].reversed() } else { copy bytes[..width] }
  })
}

fn refusal(line: Int, message: Str) -> CommandResult {
  CommandResult { exit_code: 1, stderr: "nestsort: line {line}: {message}\n" }
}

const zero_message = "a zero byte can't be in a line. If this is UTF-16, convert it to UTF-8"

// However it's read, the file gets this answer, and isn't saved over.
fn check_refused(contents: [u8], expected: CommandResult) {
  write_file("f", contents)
  for memory in ["4M", "8M", "64M"] {
    expect run_command("f -m {memory} -o f") == expected
    expect run_command("f -m {memory}") == expected
    expect run_command("-m {memory}", input: contents) == expected
    expect read_file_bytes("f") is some(kept) and kept == contents
  }
}

test "a UTF-16 or UTF-32 export is refused, and left as it was" with scenarios {
  text = each("", "\u{feff}")
    + each("b = Two\r\na = One", "b = Two\na = One\n", "menu \{\r\n  b = Two\r\n  a = One\r\n}\r\n")
  export = widened(text, each(2, 4), is_big_endian: each(false, true))
  with_tool(() => check_refused(export, refusal(1, zero_message)))
}

test "a zero byte is refused at its line, unless an earlier one is wrong" with scenarios {
  with_tool(() => {
    further = "    | {"and more ".repeat(10)}\u{0} text\n"
    check_refused("menu \{\n  b = Two\n  a = One\n{further}}\n", refusal(4, zero_message))
    check_refused(
      "a = 1\nno sign here\n# \u{0}\n",
      refusal(2, "expected `key = text`, a section's bracket or a comment"),
    )
  })
}

const cr_message = "lines have to end in LF or CR LF, not in CR alone"

test "a file whose lines end in CR alone is refused, and left as it was" with scenarios {
  with_tool(() => check_refused("b = 2\ra = 1\ra = 3\r", refusal(1, cr_message)))
}

test "a CR is kept if the file has an LF, or if it's the last byte" with scenarios {
  with_tool(() => {
    expect run_command("", input: "b = two\rparts\r\na = 1\r\n")
      == CommandResult { stdout: "a = 1\r\nb = two\rparts\r\n" }
    expect run_command("", input: "a = 1\r") == CommandResult { stdout: "a = 1\r\n" }
  })
}

test "a missing file or a wrong option exits with 2" with scenarios {
  with_tool(() => {
    expect run_command("x")
      == CommandResult { exit_code: 2, stderr: "nestsort: \"x\": no such file or folder\n" }
    expect run_command("--fast").exit_code == 2
    for size in ["3M", "4194303", "lots"] {
      expect run_command("in --memory {size}").stderr.contains("a size of at least 4M")
    }
  })
}

test "whatever fails, a file that's sorted in place is the old one or the new one" with scenarios {
  with_tool(() => check_all_or_nothing("in -o in"))
}

test "a reader that goes away ends the tool with 141" with scenarios {
  with_tool(() => {
    process = start_command("in")
    process.close_output()
    expect process.wait_for_exit(1m) == 141
  })
}

test "duplicates are reported on standard error" with scenarios {
  with_tool(() => {
    expect run_command("", input: "b = 2\na = 0\nb = 1\n") == CommandResult {
      stdout: "a = 0\nb = 2\nb = 1\n",
      stderr: "nestsort: line 3: duplicate key \"b\", first on line 1\n",
    }

    expect run_command("", input: "a=\n".repeat(1000)).stderr.lines().size == 999
  })
}

// With 4M there are no workers. With 8M there are two, and a large file has a stripe for each.
const memories: List<Text> = ["4M", "8M"]

fn large_file(keys: Str) -> Text {
  entry = " = {"x".repeat(996)}\n"
  keys.chars
    .map(key => "{key} [\n" + List.filled_by(760, n => "{n}{entry}").join("") + "]\n")
    .join("")
}

test "the large file is read as those budgets say" {
  size = large_file("cba").size
  (small, roomy) = (Budget.of(4 << 20), Budget.of(8 << 20))
  expect size > small.tree.text and not small.suits_stripes(size)
  expect roomy.suits_stripes(size) and roomy.stripes.workers == 2
  expect size > roomy.stripes.size + 2 * roomy.stripes.window
}

test "a full disk stops a sort that spills, and leaves the file as it was" with scenarios {
  memory = memories[each(0..2)]
  with_tool(() => {
    large = each(large_file("cba"), "b = {"x".repeat(2_000_000)}\na = y\n")
    write_file("large", large)
    set_disk_fault(:full)
    for command in ["large -m {memory}", "large -m {memory} -o large"] {
      result = run_command(command)
      expect result.exit_code == 2 and result.stdout == ""
      expect result.stderr.contains("full") or result.stderr.contains("space")
    }

    expect read_file("large") == large
  })
}

test "a disk that fills as the result is saved leaves the file as it was" with scenarios {
  memory = memories[each(0..2)]
  with_tool(() => {
    large = large_file("cba")
    write_file("large", large)

    // This is enough for the temporary files, as printing shows, but not for the result as well.
    room = large.size * 3 / 2
    main_host().edit_disk(disk => { disk.free_bytes = room })
    if each(false, true) {
      expect run_command("large -m {memory}") == CommandResult { stdout: large_file("abc") }
    } else {
      expect run_command("large -m {memory} -o large")
        == CommandResult { exit_code: 2, stderr: "nestsort: \"large\": the disk is full\n" }
    }

    expect read_file("large") == large
  })
}

test "a file that spills is printed or saved" with scenarios {
  memory = memories[each(0..2)]
  with_tool(() => {
    long = "b = {"x".repeat(2_000_000)}\n"
    (large, expected) =
      each((large_file("cba"), large_file("abc")), ("{long}a = y\n", "a = y\n{long}"))
    write_file("large", large)
    expect run_command("large -m {memory}") == CommandResult { stdout: expected }
    expect run_command("large -m {memory} -o large") == CommandResult {}
    expect read_file("large") == expected
  })
}

test "whatever fails, a file that workers sort in place is the old one or the new one"
    with scenarios {
  set_time_limit(120s)
  with_tool(() => {
    write_file("large", large_file("cba"))
    check_all_or_nothing("large -m 8M -o large")
  })
}

// What another program does to the input. Only the last leaves it with a mistake.
type Change = shortened | lengthened | rewritten | backdated | replaced | garbled

fn Change.applied_to(self, text: Str) -> Text {
  match self {
    :shortened => text[text.find_bytes("b [") else panic("it has that section")..]
    :lengthened => "{text}A = new\n"
    :rewritten | :backdated | :replaced => text.replace("x", "y")
    :garbled => text.replace("=", "-")
  }
}

fn replace_file(text: Str) {
  write_file("next", text)
  main_host().run_function(() => io.rename("next", "large") catch e { panic("{e}") })
}

// This is what `cp -p` does with exports that are all stamped with one time.
fn rewrite_and_backdate(text: Str) {
  main_host().run_function(() => {
    {
      file = io.open_to_write("large")
      time = file.stat().modified
      file.write_at(0, text)
      file_details.set_metadata(file, modified: time)
    } catch e {
      panic("{e}")
    }
  })
}

fn Change.write(self, changed: Str) {
  wait(1s)
  match self {
    :backdated => rewrite_and_backdate(changed)
    :replaced => replace_file(changed)
    else => write_file("large", changed)
  }
}

// Runs the command, and calls `meanwhile` just before one of its file operations.
fn run_with_pause(command: Str, operation: Int, meanwhile: concurrent fn()) -> CommandResult {
  (result, paused) =
    sim.pause_at_file_operation(operation, 1m, () => run_command(command), _ => meanwhile())
  expect paused is not none
  result
}

const changed_message = "nestsort: \"large\": it has changed since it was read\n"

test "a file that changes while it's read fails the run, and isn't saved over" with scenarios {
  memory = memories[each(0..2)]
  with_tool(() => {
    write_file("large", large_file("cba"))
    change = each(Change.all)
    changed = change.applied_to(large_file("cba"))
    result = run_with_pause("large -m {memory} -o large", each(6, 20), () => change.write(changed))
    expect result == CommandResult { exit_code: 2, stderr: changed_message }
    expect read_file("large") == changed
  })
}

test "a file that changes while it's read is printed as it was, or not at all" with scenarios {
  memory = memories[each(0..2)]
  with_tool(() => {
    write_file("large", large_file("cba"))
    change = each(Change.all)
    changed = change.applied_to(large_file("cba"))
    result = run_with_pause("large -m {memory}", each(6, 20), () => change.write(changed))
    if change is :replaced {
      expect result == CommandResult { stdout: large_file("abc") }
    } else {
      expect result == CommandResult { exit_code: 2, stderr: changed_message }
    }
  })
}

test "a rewrite that keeps the size and the time doesn't give a mix of two versions"
    with scenarios {
  with_tool(() => {
    write_file("large", large_file("cba"))
    result = run_with_pause("large -m 4M", 20, () => {
      wait(1s)
      rewrite_and_backdate(large_file("cba").replace("x", "y"))
    })

    expect result == CommandResult { exit_code: 2, stderr: changed_message }
  })
}

fn link_file(name: Str) {
  main_host().run_function(() => {
    file_details.make_hard_link("large", "./{name}") catch e { panic("{e}") }
  })
}

test "a backup's link doesn't hide a rewrite" with scenarios {
  with_tool(() => {
    write_file("large", large_file("cba"))
    changed = large_file("cba").replace("x", "y")
    result = run_with_pause("large -m 4M -o large", 20, () => {
      wait(1s)
      link_file("backup")
      rewrite_and_backdate(changed)
    })

    expect result == CommandResult { exit_code: 2, stderr: changed_message }
    expect run_command("large").stdout == large_file("abc").replace("x", "y")
  })
}

// What can happen to a file's names, while its text stays the same. It starts with two of them.
type Naming = linked | unlinked | replaced | removed

fn Naming.apply(self) {
  match self {
    :linked => link_file("backup")
    :unlinked => remove_name("twin")
    :replaced => replace_file("A = new\n")
    :removed => remove_name("large")
  }
}

fn remove_name(name: Str) {
  main_host().run_function(() => io.remove("./{name}") catch e { panic("{e}") })
}

test "whatever happens to a file's names, a rewrite fails the run" with scenarios {
  set_time_limit(120s)
  command = each("large -m 4M", "large -m 8M", "-m 4M --compare in large", "large -m 8M -o large")
  with_tool(() => {
    write_file("large", large_file("cba"))
    link_file("twin")
    changed = each(Change.rewritten, Change.garbled).applied_to(large_file("cba"))
    (first, is_then_replaced) = (each(Naming.all), each(false, true))
    result = run_with_pause(command, 20, () => {
      wait(1s)
      rewrite_and_backdate(changed)
      first.apply()
      if is_then_replaced { Naming.replaced.apply() }
    })

    expect result == CommandResult { exit_code: 2, stderr: changed_message }
  })
}

test "a file that's only replaced gets its own answer, even if it has a backup" with scenarios {
  memory = memories[each(0..2)]
  with_tool(() => {
    write_file("large", large_file("cba") + each("", "}\n"))
    if each(false, true) { link_file("twin") }
    undisturbed = run_command("large -m {memory}")
    expect run_with_pause("large -m {memory}", 20, () => Change.replaced.write("A = new\n"))
      == undisturbed
  })
}

test "whenever a small file changes, the result is all of one version or nothing" with scenarios {
  with_tool(() => {
    (first, second) = (large_file("c")[..9100] + "\n]\n", "b=\na=\n" + "#\n".repeat(each(0, 9000)))
    write_file("large", first)
    operation = each(1..=12)
    (result, paused) = sim.pause_at_file_operation(
      operation,
      1m,
      () => run_command("large"),
      _ => {
        wait(1s)
        write_file("large", second)
      },
    )

    if operation == 12 { expect paused is none }
    expect result == CommandResult { stdout: first }
      or result == CommandResult { stdout: second.replace("b=\na=", "a=\nb=") }
      or result == CommandResult { exit_code: 2, stderr: changed_message }
  })
}

test "a file that's replaced as the run starts is sorted whole, old or new" with scenarios {
  with_tool(() => {
    (first, second) = (large_file("cba"), "A = new\n" + large_file("cba"))
    write_file("large", first)
    result = run_with_pause("large -m 8M", each(1..=8), () => replace_file(second))
    expect result == CommandResult { stdout: large_file("abc") }
      or result == CommandResult { stdout: "A = new\n" + large_file("abc") }
  })
}

test "a new export that arrives during a sort in place isn't saved over" with scenarios {
  with_tool(() => {
    write_file("large", large_file("cba"))
    result = run_with_pause("large -m 8M -o large", 20, () => replace_file("A = new\n"))
    expect result == CommandResult { exit_code: 2, stderr: changed_message }
    expect read_file("large") == "A = new\n"
  })
}

fn is_saved_beside(result: Str) -> Bool {
  main_host()
    .edit_disk(disk => disk.files.any((name, bytes) => name != "large" and bytes == result.bytes))
}

// Makes the change just before this file operation, and returns false if the run had fewer. No
// program can look at a file and replace it in one step, so nothing is promised for the last few,
// when all of the result is waiting under another name.
fn check_change_is_kept(command: Str, text: Str, change: Change, operation: Int) -> Bool {
  (changed, stale) = (change.applied_to(text), run_command("", input: text).stdout)
  write_file("large", text)
  (result, paused) = sim.pause_at_file_operation(
    operation,
    1m,
    () => run_command(command),
    _ => {
      is_too_late = is_saved_beside(stale)
      change.write(changed)
      is_too_late
    },
  )

  is_too_late = paused else return false
  if read_file("large") != changed and not is_too_late {
    expect result == CommandResult {}
    expect read_file("large") == run_command("", input: changed).stdout
  }

  true
}

test "whenever and however a file changes, a sort in place keeps the change" with scenarios {
  with_tool(() => {
    main_host().run_function(() => {
      file_details.make_symlink("large", "link") catch e { panic("{e}") }
    })

    command = each("large -o large", "link -o large", "large -o link")
    change = each(Change.all)
    var operation = 1
    while check_change_is_kept(command, "c = x\nb [\n]\na = x\n", change, operation) {
      operation += 1
    }
  })
}

test "a file that's replaced as a sort in place starts is still watched" with scenarios {
  with_tool(() => {
    write_file("large", "c = x\n")
    (result, _) = sim.pause_at_file_operation(
      each(1..=3),
      1m,
      () => {
        process = start_command("large -o large")

        // It changes again while the run waits for its result to reach the disk.
        wait_for(1m, () => process.exit_code() is not none or is_saved_beside("a = y\nb = y\n"))
        main_host().edit_disk(disk => disk.write_file("large", "A = new\n"))
        process.wait_for_exit(1m)
      },
      _ => {
        replace_file("b = y\na = y\n")
        set_disk_fault(:slow(1s), optional: true)
      },
    )

    expect result == 2 and read_file("large") == "A = new\n"
  })
}

test "a sort in place that spills keeps a change too" with scenarios {
  set_time_limit(120s)
  memory = memories[each(0..2)]
  with_tool(() => {
    (command, text) = ("large -m {memory} -o large", large_file("cba"))
    var operation = 1
    while check_change_is_kept(command, text, :lengthened, operation) { operation += 40 }
  })
}

// As a write through a memory map may, this leaves all of the file's times as they were.
fn set_byte_unseen(at: Size, byte: u8) {
  main_host().edit_disk(disk => { disk.files["large"][at] = byte })
}

// Returns false if the run had fewer file operations. No read can see what's written behind it, so
// nothing is promised once all of the result is waiting under another name.
fn check_unseen_edit_is_kept(command: Str, text: Str, at: Size, operation: Int) -> Bool {
  (changed, stale) = ("{text[..at]}y{text[at + 1..]}", run_command("", input: text).stdout)
  write_file("large", text)
  (result, paused) = sim.pause_at_file_operation(
    operation,
    1m,
    () => run_command(command),
    _ => {
      is_too_late = is_saved_beside(stale) or read_file("large") != text
      if not is_too_late { set_byte_unseen(at, 'y') }
      is_too_late
    },
  )

  if paused != false { return false }
  if read_file("large") == changed {
    expect result == CommandResult { exit_code: 2, stderr: changed_message }
  } else {
    expect result == CommandResult {}
    expect read_file("large") == run_command("", input: changed).stdout
  }

  true
}

test "a sort in place keeps an edit of any text that leaves the file's times alone" with scenarios {
  set_time_limit(120s)
  (text, memory, step) = each(
    ("c = x\nb [\n]\na = x\n", "64M", 1),
    (large_file("cba"), "4M", 60),
    (large_file("cba"), "8M", 20),
  )
  with_tool(() => {
    start = each(0, text.size / 2, text.size - 8)
    at = start + text[start..].find_or_end('x')
    var operation = 1
    while check_unseen_edit_is_kept("large -m {memory} -o large", text, at, operation) {
      operation += step
    }
  })
}

const edited = "m \{\n  c = 4\n  d = three\n}\nz [\n  a = 2\n  b = 1\n  | more\n]\n"
const changes = "changed m \{ d\n- 3\n+ three\nreordered z [\n"

test "it compares files or standard input, and exits with 3 if they differ" with scenarios {
  with_tool(() => {
    write_file("new", edited)
    differs = CommandResult { exit_code: 3, stdout: changes }
    expect run_command("--compare in new") == differs
    expect run_command("-m 4M --compare in new -o -") == differs
    expect run_command("--compare in", input: edited) == differs
    expect run_command("--compare in -", input: edited) == differs
    expect run_command("--compare - new", input: unsorted) == differs
    expect run_command("--compare in in") == CommandResult {}
    expect run_command("--compare in", input: sorted) == CommandResult {}
  })
}

test "a report is saved, even if it's empty" with scenarios {
  with_tool(() => {
    expect run_command("--compare in -o report", input: edited) == CommandResult { exit_code: 3 }
    expect read_file("report") == changes
    expect run_command("--compare in -o report", input: sorted) == CommandResult {}
    expect read_file("report") == ""
  })
}

test "a comparison names the file that has each duplicate, the old one first" with scenarios {
  with_tool(() => {
    write_file("old.txt", "quit = Quit\nopen = Open\nquit = Leave\n")
    newer = "quit = Quit\nquit = Exit\nopen = Open\nquit = Leave\n"
    expect run_command("--compare ./old.txt", input: newer) == CommandResult {
      exit_code: 3,
      stdout: "changed quit\n- Leave\n+ Exit\nadded quit\n+ Leave\n",
      stderr: "nestsort: ./old.txt: line 3: duplicate key \"quit\", first on line 1\n"
        + "nestsort: -: line 2: duplicate key \"quit\", first on line 1\n"
        + "nestsort: -: line 4: duplicate key \"quit\", first on line 1\n",
    }

    expect run_command("--compare old.txt old.txt").exit_code == 0
  })
}

test "a refused line in either export gives no report, and the old one's is named" with scenarios {
  with_tool(() => {
    write_file("bad", "a = 1\n}\n")
    write_file("report", "earlier")
    (out, wrong) = (each("", " -o report"), "a = 2\nz = 3\nno sign here\n")
    in_bad = "nestsort: bad: line 2: there's no open section to close\n"
    in_input = "nestsort: -: line 3: expected `key = text`, a section's bracket or a comment\n"
    for (exports, stderr) in [
      ("in", in_input),
      ("in bad", in_bad),
      ("bad", in_bad),
      ("- bad", in_input),
    ] {
      expect run_command("--compare {exports}{out}", input: wrong)
        == CommandResult { exit_code: 1, stderr }
    }

    expect read_file("report") == "earlier"
  })
}

test "a comparison has a sort's limit on keys, and prints them whole" with scenarios {
  with_tool(() => {
    key = "k".repeat(8191)
    write_file("long", "s [\n{key}=1\na=\n]\n")
    expect run_command("-m 4M --compare long", input: "s [\na=\n{key}=2\n]\n")
      == CommandResult { exit_code: 3, stdout: "reordered s [\nchanged s [ {key}\n-1\n+2\n" }
    expect run_command("-m 4M", input: "k{key}=\n").exit_code == 1
    expect run_command("-m 4M --compare long", input: "k{key}=\n") == CommandResult {
      exit_code: 1,
      stderr: "nestsort: -: line 1: the key or its indentation is too long for this --memory\n",
    }
  })
}

test "a missing export, or both from standard input, exits with 2" with scenarios {
  with_tool(() => {
    for exports in ["x in", "in x"] {
      expect run_command("--compare {exports}")
        == CommandResult { exit_code: 2, stderr: "nestsort: \"x\": no such file or folder\n" }
    }

    stderr = "nestsort: {Misuse.one_input.message}\n"
    for exports in ["-", "- -", "/dev/stdin", "- /dev/fd/0"] {
      expect run_command("--compare {exports}", input: sorted)
        == CommandResult { exit_code: 2, stderr }
    }
  })
}

const out_message = "nestsort: --out can't be one of the exports\n"

test "a report isn't saved over either export, by any name" with scenarios {
  with_tool(() => {
    write_file("new", edited)
    main_host().run_function(() => {
      {
        file_details.make_symlink("in", "link")
        file_details.make_hard_link("new", "twin")
      } catch e {
        panic("{e}")
      }
    })

    for command in [
      "in new -o ./in", "in new -o new", "in new -o link", "link new -o in", "in new -o twin",
    ] {
      expect run_command("--compare {command}")
        == CommandResult { exit_code: 2, stderr: out_message }
    }

    expect read_file("in") == unsorted and read_file("new") == edited

    // `read_file` doesn't see a hard link, but the program does.
    expect run_command("--compare twin", input: edited) == CommandResult {}
  })
}

test "nor over one that only arrives while the other is read" with scenarios {
  with_tool(() => {
    write_file("first", large_file("a"))
    result = run_with_pause("--compare first large -o large", 10, () => replace_file(edited))
    expect result == CommandResult { exit_code: 2, stderr: out_message }
    expect read_file("large") == edited
  })
}

test "whatever fails, a report is saved whole or not at all" with scenarios {
  with_tool(() => {
    write_file("new", edited)
    write_file("report", "earlier")
    check_all_or_nothing("--compare in new -o report")
  })
}

// With 4M a comparison has no workers, and with 24M it has two.
const compare_memories: List<Text> = ["4M", "24M"]

test "the large file is compared as those budgets say" {
  size = large_file("cba").size
  (small, roomy) = (CompareBudget.of(4 << 20).sort, CompareBudget.of(24 << 20).sort)
  expect size > small.tree.text and not small.suits_stripes(size)
  expect roomy.suits_stripes(size) and roomy.stripes.workers == 2
}

test "exports that spill are compared, unless the disk is full" with scenarios {
  memory = compare_memories[each(0..2)]
  with_tool(() => {
    write_file("first", large_file("cba"))
    write_file("large", large_file("abc").replace("b [\n", "b [\nnew = 1\n"))
    expect run_command("-m {memory} --compare first large")
      == CommandResult { exit_code: 3, stdout: "added b [ new\n+ 1\n" }
    set_disk_fault(:full)
    result = run_command("-m {memory} --compare first large")
    expect result.exit_code == 2 and result.stdout == "" and result.stderr.contains("full")
  })
}

test "an export that changes while it's read fails the comparison" with scenarios {
  memory = compare_memories[each(0..2)]
  with_tool(() => {
    write_file("large", large_file("cba"))
    change = each(Change.lengthened, Change.backdated, Change.garbled)
    command = "-m {memory} --compare {each("large in", "in large")} -o report"
    result = run_with_pause(command, 20, () => change.write(change.applied_to(large_file("cba"))))
    expect result == CommandResult { exit_code: 2, stderr: changed_message }
    expect read_file("report") is none
  })
}

test "--natural puts numbered keys in turn, and nothing does without it" with scenarios {
  with_tool(() => {
    (one, two) = ("step1 = One\n", "# Keep this short.\nstep2 = Two\n  | and more\n")
    (ten, eleven) = ("step10 = Ten\n", "step11 = Eleven\n")
    input = "! Tutorial\n{ten}{two}{one}{eleven}"
    in_turn = "! Tutorial\n{one}{two}{ten}{eleven}"
    expect run_command("--natural", input: input) == CommandResult { stdout: in_turn }
    expect run_command("", input: input)
      == CommandResult { stdout: "! Tutorial\n{one}{ten}{eleven}{two}" }

    write_file("f", input)
    expect run_command("--natural f -o f") == CommandResult {}
    expect read_file("f") == in_turn
    expect run_command("--natural=yes f").exit_code == 2
    expect run_command("--help").stdout.contains("item2 is before item10")
  })
}

test "--natural sorts every level, but an ordered section keeps its sequence" with scenarios {
  with_tool(() => {
    write_file(
      "game.txt",
      "act10 \{\n  tip20 = a\n  tip3 = b\n}\nact9 [\n  say10 = c\n"
        + "  say2 \{\n    alt100 = d\n    alt99 = e\n  }\n  say1 = f\n]\nact8 = g\n",
    )
    stdout = "act8 = g\nact9 [\n  say10 = c\n  say2 \{\n    alt99 = e\n    alt100 = d\n  }\n"
      + "  say1 = f\n]\nact10 \{\n  tip3 = b\n  tip20 = a\n}\n"
    expect run_command("--natural game.txt -m 4M") == CommandResult { stdout }
  })
}

fn entries(keys: Str) -> Text { keys.words().map(key => "{key} = x\n").join("") }

test "--natural takes signs, points and other scripts' digits as bytes" with scenarios {
  with_tool(() => {
    input = entries("v_1 v1.10 v10 v1a v v-10 v1.9 V20 v1 v-5 v: v2 v٢ v١٠")
    stdout = entries("V20 v v-5 v-10 v1 v1.9 v1.10 v1a v2 v10 v: v_1 v١٠ v٢")
    expect run_command("--natural", input: input) == CommandResult { stdout }
  })
}

test "--natural compares numbers of any length, and prints them as they were" with scenarios {
  with_tool(() => {
    (a, b) = ("take18446744073709551616", "take18446744073709551617")
    (c, d) = ("take{"9".repeat(29)}", "take1{"0".repeat(29)}")
    expect run_command(
      "--natural",
      input: entries("{d} take10 {b} take007 {c} take0 {a} take8 12 3"),
    ) == CommandResult { stdout: entries("3 12 take0 take007 take8 take10 {a} {b} {c} {d}") }
  })
}

test "--natural has the same limit on a key" with scenarios {
  with_tool(() => {
    (small, large) = ("9".repeat(8190), "1" + "0".repeat(8190))
    expect run_command("--natural -m 4M", input: "{large}=\n{small}=\n")
      == CommandResult { stdout: "{small}=\n{large}=\n" }
    expect run_command("--natural -m 4M", input: "{large}0=\n")
      == refusal(1, "the key or its indentation is too long for this --memory")
  })
}

test "--natural sorts a file that spills, with or without workers" with scenarios {
  memory = memories[each(0..2)]
  with_tool(() => {
    numbered = List.filled_by(2400, n => "item{n} = {"x".repeat(990)}\n")
    write_file("large", numbered.sorted().join(""))
    expect run_command("--natural large -m {memory}") == CommandResult { stdout: numbered.join("") }
  })
}

test "--natural puts a comparison's changes in turn" with scenarios {
  with_tool(() => {
    write_file(
      "old.txt",
      "step10 = Ten\nstep2 = Two\ntalk [\n  say10 = a\n  say9 = b\n]\nstep9 = Nine\n",
    )
    write_file(
      "new.txt",
      "talk [\n  say10 = A\n  say9 = B\n]\nstep9 = Nine\nstep10 = TEN\n"
        + "step3 \{\n  tip12 = p\n  tip4 = q\n}\n",
    )
    stdout = "removed step2\n- Two\n"
      + "added step3 \{\nadded step3 \{ tip4\n+ q\nadded step3 \{ tip12\n+ p\n"
      + "changed step10\n- Ten\n+ TEN\n"
      + "changed talk [ say10\n- a\n+ A\nchanged talk [ say9\n- b\n+ B\n"
    expect run_command("--natural --compare old.txt new.txt")
      == CommandResult { exit_code: 3, stdout }
  })
}

test "long keys that start alike are sorted by how they end" with scenarios {
  with_tool(() => {
    start = "7".repeat(300)
    write_file("f", entries("{start}9 {start}10 {start} {start}100 {start}2"))
    expect run_command("f")
      == CommandResult { stdout: entries("{start} {start}10 {start}100 {start}2 {start}9") }
    expect run_command("--natural f")
      == CommandResult { stdout: entries("{start} {start}2 {start}9 {start}10 {start}100") }

    key = "x".repeat(300)
    write_file("f", "{key}b = 1\n{key}a = 2\n{key}b = 3\n")
    expect run_command("-m 4M f") == CommandResult {
      stdout: "{key}a = 2\n{key}b = 1\n{key}b = 3\n",
      stderr: "nestsort: line 3: duplicate key \"{key[..200]}...\", first on line 1\n",
    }
  })
}

test "keys that differ only in their zeros go by their bytes" with scenarios {
  with_tool(() => {
    expect run_command("--natural", input: entries("take7 take10 take007 take07 take6"))
      == CommandResult { stdout: entries("take6 take007 take07 take7 take10") }
  })
}

test "the limit on a key counts its sign, and the spaces before that" with scenarios {
  with_tool(() => {
    key = "k".repeat(8190)
    expect run_command("-m 4M", input: "{key} = x\na = y\n")
      == CommandResult { stdout: "a = y\n{key} = x\n" }
    expect run_command("-m 4M", input: "{key}k=x\n") == CommandResult { stdout: "{key}k=x\n" }
    expect run_command("-m 4M", input: "a = y\n{key}k = x\n")
      == refusal(2, "the key or its indentation is too long for this --memory")
  })
}

test "a file that nobody changes is sorted in place, and then stays as it is" with scenarios {
  with_tool(() => {
    write_file("f", "k2 = old\nk10 = old\n# First.\nk1 = old\n")
    expect run_command("f -o f") == CommandResult {}
    expect run_command("f") == CommandResult { stdout: "# First.\nk1 = old\nk10 = old\nk2 = old\n" }
    expect read_file("f") == "# First.\nk1 = old\nk10 = old\nk2 = old\n"
  })
}
