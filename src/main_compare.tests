// Runs the real main with `--compare`. Exports that change meanwhile are in watch.tests.
import file_details
import server/scenarios {
  CommandResult, check_all_or_nothing, main_host, read_file, run_command, set_disk_fault,
  write_file,
}
import ./main { compare_memories, large_file, sorted, unsorted, with_tool }

const edited = "m \{\n  c = 4\n  d = three\n}\nz [\n  a = 2\n  b = 1\n  | more\n]\n"
const changes = "changed m \{ d\n- 3\n+ three\nreordered z [\n"

test "it compares files or standard input, and exits with 3 if they differ" with scenarios {
  with_tool(() => {
    write_file("new", edited)
    differs = CommandResult { exit_code: 3, stdout: changes }
    expect run_command("--compare in new") == differs
    expect run_command("-m 4M --compare in new -o -") == differs
    expect run_command("--compare in", input: edited) == differs
    expect run_command("--compare in -", input: edited) == differs
    expect run_command("--compare - new", input: unsorted) == differs
    expect run_command("--compare in in") == CommandResult {}
    expect run_command("--compare in", input: sorted) == CommandResult {}
  })
}

test "what looks like a key that starts with # is a comment, and isn't compared" with scenarios {
  with_tool(() => {
    write_file("old.txt", "#1 = First\nrank = Rank\n")
    write_file("new.txt", "#1 = Winner\nrank = Rank\n")
    expect run_command("--compare old.txt new.txt") == CommandResult {}
  })
}

test "a comparison names the file that has each duplicate, the old one first" with scenarios {
  with_tool(() => {
    write_file("old.txt", "quit = Quit\nopen = Open\nquit = Leave\n")
    newer = "quit = Quit\nquit = Exit\nopen = Open\nquit = Leave\n"
    expect run_command("--compare ./old.txt", input: newer) == CommandResult {
      exit_code: 3,
      stdout: "changed quit\n- Leave\n+ Exit\nadded quit\n+ Leave\n",
      stderr: "nestsort: ./old.txt: line 3: duplicate key \"quit\", first on line 1\n"
        + "nestsort: -: line 2: duplicate key \"quit\", first on line 1\n"
        + "nestsort: -: line 4: duplicate key \"quit\", first on line 1\n",
    }

    expect run_command("--compare old.txt old.txt").exit_code == 0
  })
}

test "a comparison has a sort's limit on keys, and prints them whole" with scenarios {
  with_tool(() => {
    key = "k".repeat(8191)
    write_file("long", "s [\n{key}=1\na=\n]\n")
    expect run_command("-m 4M --compare long", input: "s [\na=\n{key}=2\n]\n")
      == CommandResult { exit_code: 3, stdout: "reordered s [\nchanged s [ {key}\n-1\n+2\n" }
    expect run_command("-m 4M", input: "k{key}=\n").exit_code == 1
    expect run_command("-m 4M --compare long", input: "k{key}=\n") == CommandResult {
      exit_code: 1,
      stderr: "nestsort: -: line 1: the key or its indentation is too long for this --memory\n",
    }
  })
}

test "exports that spill are compared, unless the disk is full" with scenarios {
  memory = compare_memories[each(0..2)]
  with_tool(() => {
    write_file("first", large_file("cba"))
    write_file("large", large_file("abc").replace("b [\n", "b [\nnew = 1\n"))
    expect run_command("-m {memory} --compare first large")
      == CommandResult { exit_code: 3, stdout: "added b [ new\n+ 1\n" }
    set_disk_fault(:full)
    result = run_command("-m {memory} --compare first large")
    expect result.exit_code == 2 and result.stdout == "" and result.stderr.contains("full")
  })
}

test "a refused line in either export gives no report, and the old one's is named" with scenarios {
  with_tool(() => {
    write_file("bad", "a = 1\n}\n")
    write_file("report", "earlier")
    (out, wrong) = (each("", " -o report"), "a = 2\nz = 3\nno sign here\n")
    in_bad = "nestsort: bad: line 2: there's no open section to close\n"
    in_input = "nestsort: -: line 3: expected `key = text`, a section's bracket or a comment\n"
    for (exports, stderr) in [
      ("in", in_input),
      ("in bad", in_bad),
      ("bad", in_bad),
      ("- bad", in_input),
    ] {
      expect run_command("--compare {exports}{out}", input: wrong)
        == CommandResult { exit_code: 1, stderr }
    }

    expect read_file("report") == "earlier"
  })
}

test "a mistake at an export's end gives no report of the changes above it" with scenarios {
  with_tool(() => {
    write_file("old.txt", "a = 1\n")
    write_file("new.txt", "a = 2\nmenu \{\n  b = 1\n")
    expect run_command("--compare old.txt new.txt") == CommandResult {
      exit_code: 1,
      stderr: "nestsort: new.txt: line 2: this section is never closed\n",
    }
  })
}

test "a missing export, or both from standard input, exits with 2" with scenarios {
  with_tool(() => {
    for exports in ["x in", "in x"] {
      expect run_command("--compare {exports}")
        == CommandResult { exit_code: 2, stderr: "nestsort: \"x\": no such file or folder\n" }
    }

    stderr = "nestsort: the two exports can't both come from standard input, or from one pipe\n"
    for exports in ["-", "- -", "/dev/stdin", "- /dev/fd/0"] {
      expect run_command("--compare {exports}", input: sorted)
        == CommandResult { exit_code: 2, stderr }
    }
  })
}

test "a report is saved, even if it's empty" with scenarios {
  with_tool(() => {
    expect run_command("--compare in -o report", input: edited) == CommandResult { exit_code: 3 }
    expect read_file("report") == changes
    expect run_command("--compare in -o report", input: sorted) == CommandResult {}
    expect read_file("report") == ""
  })
}

test "whatever fails, a report is saved whole or not at all" with scenarios {
  with_tool(() => {
    write_file("new", edited)
    write_file("report", "earlier")
    check_all_or_nothing("--compare in new -o report")
  })
}

pub const out_message = "nestsort: --out can't be one of the exports\n"

test "a report isn't saved over either export, by any name" with scenarios {
  with_tool(() => {
    write_file("new", edited)
    main_host().run_function(() => {
      {
        file_details.make_symlink("in", "link")
        file_details.make_hard_link("new", "twin")
      } catch e {
        panic("{e}")
      }
    })

    for command in [
      "in new -o ./in", "in new -o new", "in new -o link", "link new -o in", "in new -o twin",
    ] {
      expect run_command("--compare {command}")
        == CommandResult { exit_code: 2, stderr: out_message }
    }

    expect read_file("in") == unsorted and read_file("new") == edited

    // `read_file` doesn't see a hard link, but the program does.
    expect run_command("--compare twin", input: edited) == CommandResult {}
  })
}
