// These tests run the real main on a simulated machine.
import server/scenarios {
  CommandResult, check_all_or_nothing, read_file, run_command, set_disk_fault, start_command,
  write_file,
}

const unsorted = "! v1\n# z\nz [\n  b = 1\n  | more\n  a = 2\n]\nm \{\n  d = 3\n  c = 4\n}\n"
const sorted = "! v1\nm \{\n  c = 4\n  d = 3\n}\n# z\nz [\n  b = 1\n  | more\n  a = 2\n]\n"

fn with_tool(scene: fn()) {
  scenarios.run(main, autostart: false, files: [("in", unsorted)], scene)
}

test "it sorts a file or standard input, and prints or saves the result" with scenarios {
  with_tool(() => {
    expect run_command("in") == CommandResult { stdout: sorted }
    expect run_command("", input: unsorted) == CommandResult { stdout: sorted }
    expect run_command("in --memory 4M") == CommandResult { stdout: sorted }
    expect run_command("in -o in") == CommandResult {}
    expect read_file("in") == sorted
  })
}

test "a mistake in the input exits with 1, and writes nothing" with scenarios {
  with_tool(() => {
    stderr = "nestsort: line 2: this section is never closed\n"
    refused = CommandResult { exit_code: 1, stderr }
    expect run_command("", input: "a=\nb \{\n") == refused
    expect run_command("-o in", input: "a=\nb \{\n") == refused
    expect read_file("in") == unsorted
  })
}

test "a missing file or a wrong option exits with 2" with scenarios {
  with_tool(() => {
    expect run_command("x")
      == CommandResult { exit_code: 2, stderr: "nestsort: \"x\": no such file or folder\n" }
    expect run_command("--fast").exit_code == 2
    for size in ["3M", "4194303", "lots"] {
      expect run_command("in --memory {size}").stderr.contains("a size of at least 4M")
    }
  })
}

test "whatever fails, a file that's sorted in place is the old one or the new one" with scenarios {
  with_tool(() => check_all_or_nothing("in -o in"))
}

test "a reader that goes away ends the tool with 141" with scenarios {
  with_tool(() => {
    process = start_command("in")
    process.close_output()
    expect process.wait_for_exit(1m) == 141
  })
}

test "duplicates are reported on standard error" with scenarios {
  with_tool(() => {
    expect run_command("", input: "b = 2\na = 0\nb = 1\n") == CommandResult {
      stdout: "a = 0\nb = 2\nb = 1\n",
      stderr: "nestsort: line 3: duplicate key \"b\", first on line 1\n",
    }

    expect run_command("", input: "a=\n".repeat(1000)).stderr.lines().size == 999
  })
}

test "a full disk stops a sort that spills, and leaves the file as it was" with scenarios {
  with_tool(() => {
    large = "b = {"x".repeat(1_000_000)}\na = y\n"
    write_file("large", large)
    set_disk_fault(:full)
    for command in ["large -m 4M", "large -m 4M -o large"] {
      result = run_command(command)
      expect result.exit_code == 2 and result.stdout == ""
      expect result.stderr.contains("full") or result.stderr.contains("space")
    }

    expect read_file("large") == large
  })
}

test "a file that spills is printed or saved" with scenarios {
  with_tool(() => {
    long = "b = {"x".repeat(1_000_000)}\n"
    write_file("large", "{long}a = y\n")
    expect run_command("large -m 4M") == CommandResult { stdout: "a = y\n{long}" }
    expect run_command("large -m 4M -o large") == CommandResult {}
    expect read_file("large") == "a = y\n{long}"
  })
}
