// Runs the real main while another program changes its input. test/changes.py has the cases that a
// simulated machine can't show.
import sim
import server/scenarios {
  CommandResult, main_host, read_file, run_command, set_disk_fault, start_command, wait, wait_for,
  write_file,
}
import ./main { compare_memories, large_file, memories, with_tool }
import ./main_compare { out_message }

// What another program does to the input. Only the last leaves it with a mistake.
type Change = shortened | lengthened | rewritten | backdated | replaced | superseded | garbled

fn Change.applied_to(self, text: Str) -> Text {
  match self {
    :shortened => text[text.find_bytes("b [") else panic("it has that section")..]
    :lengthened => "{text}A = new\n"
    :rewritten | :backdated | :replaced => text.replace("x", "y")
    :superseded => "A = new\n"
    :garbled => text.replace("=", "-")
  }
}

fn replace_file(text: Str) {
  write_file("next", text)
  main_host().run_function(() => io.rename("next", "large") catch e { panic("{e}") })
}

// This is what `cp -p` does with exports that are all stamped with one time.
fn rewrite_and_backdate(text: Str) {
  main_host().run_function(() => {
    {
      file = io.open_to_write("large")
      time = file.stat().modified
      file.write_at(0, text)
      file_details.set_metadata(file, modified: time)
    } catch e {
      panic("{e}")
    }
  })
}

fn Change.write(self, changed: Str) {
  // A rewrite only shows once the disk's clock has ticked, but another file has to show at once.
  if self is not :superseded { wait(1s) }
  match self {
    :backdated => rewrite_and_backdate(changed)
    :replaced | :superseded => replace_file(changed)
    else => write_file("large", changed)
  }
}

// Where a test stops a run, by the number of the file operation that comes next.
table Pause   | operation: Int {
  // The input is open and its version has been noted, but at most a few pages have been read.
  just_opened | 6
  // A comparison has read some of a large OLD, and hasn't opened FILE.
  in_older    | 10
  // Part of the large file has been read and spilled, and part is still to come.
  midway      | 20
}

fn run_with_pause(command: Str, pause: Pause, meanwhile: concurrent fn()) -> CommandResult {
  run_with_pause_at(command, pause.operation, meanwhile)
}

// Runs the command, and calls `meanwhile` just before one of its file operations.
fn run_with_pause_at(command: Str, operation: Int, meanwhile: concurrent fn()) -> CommandResult {
  (result, paused) =
    sim.pause_at_file_operation(operation, 1m, () => run_command(command), _ => meanwhile())
  expect paused is not none
  result
}

// As a write through a memory map may, this leaves all of the file's times as they were.
fn rewrite_unseen(text: Str) {
  main_host().edit_disk(disk => { disk.files["large"] = copy text.bytes })
}

// Returns how much of the large file was read before the pause, going by which texts are printed.
fn percent_read(command: Str, pause: Pause) -> Int {
  text = large_file("cba")
  write_file("large", text)
  result = run_with_pause(command, pause, () => {
    expect main_host().edit_disk(disk => disk.open_count()) > 0
    rewrite_unseen(text.replace("x", "y"))
  })

  expect result.stderr == ""
  100 * result.stdout.count("x") / text.count("x")
}

test "each pause comes where its name says" with scenarios {
  at = each(0..2)
  (sort, compare) = ("large -m {memories[at]}", "-m {compare_memories[at]} --compare")
  with_tool(() => {
    expect percent_read(sort, :just_opened) == 0
    expect 0 < percent_read("--compare large in", :in_older) < 90
    for command in [sort, "{compare} large in", "{compare} in large"] {
      expect 0 < percent_read(command, :midway) < 90
    }
  })
}

fn changed_result(name: Str = "large") -> CommandResult {
  CommandResult { exit_code: 2, stderr: "nestsort: \"{name}\": it has changed since it was read\n" }
}

test "a file that changes while it's read fails the run, and isn't saved over" with scenarios {
  memory = memories[each(0..2)]
  with_tool(() => {
    write_file("large", large_file("cba"))
    change = each(Change.all)
    changed = change.applied_to(large_file("cba"))
    result = run_with_pause(
      "large -m {memory} -o large",
      each(Pause.just_opened, Pause.midway),
      () => change.write(changed),
    )
    expect result == changed_result()
    expect read_file("large") == changed
  })
}

test "a file that changes while it's read is printed as it was, or not at all" with scenarios {
  memory = memories[each(0..2)]
  with_tool(() => {
    write_file("large", large_file("cba"))
    change = each(Change.all)
    changed = change.applied_to(large_file("cba"))
    result = run_with_pause(
      "large -m {memory}",
      each(Pause.just_opened, Pause.midway),
      () => change.write(changed),
    )
    if change is :replaced | :superseded {
      expect result == CommandResult { stdout: large_file("abc") }
    } else {
      expect result == changed_result()
    }
  })
}

fn link_file(name: Str) {
  main_host().run_function(() => {
    file_details.make_hard_link("large", "./{name}") catch e { panic("{e}") }
  })
}

test "a backup's link doesn't hide a rewrite" with scenarios {
  with_tool(() => {
    write_file("large", large_file("cba"))
    changed = large_file("cba").replace("x", "y")
    result = run_with_pause("large -m 4M -o large", :midway, () => {
      wait(1s)
      link_file("backup")
      rewrite_and_backdate(changed)
    })

    expect result == changed_result()
    expect run_command("large").stdout == large_file("abc").replace("x", "y")
  })
}

// What can happen to a file's names, while its text stays the same. It starts with two of them.
type Naming = linked | unlinked | replaced | removed

fn Naming.apply(self) {
  match self {
    :linked => link_file("backup")
    :unlinked => remove_name("twin")
    :replaced => replace_file("A = new\n")
    :removed => remove_name("large")
  }
}

fn remove_name(name: Str) {
  main_host().run_function(() => io.remove("./{name}") catch e { panic("{e}") })
}

test "whatever happens to a file's names, a rewrite fails the run" with scenarios {
  set_time_limit(120s)
  command = each("large -m 4M", "large -m 8M", "-m 4M --compare in large", "large -m 8M -o large")
  with_tool(() => {
    write_file("large", large_file("cba"))
    link_file("twin")
    changed = each(Change.rewritten, Change.garbled).applied_to(large_file("cba"))
    (first, is_then_replaced) = (each(Naming.all), each(false, true))
    result = run_with_pause(command, :midway, () => {
      wait(1s)
      rewrite_and_backdate(changed)
      first.apply()
      if is_then_replaced { Naming.replaced.apply() }
    })

    expect result == changed_result()
  })
}

test "a file that's only replaced gets its own answer, even if it has a backup" with scenarios {
  memory = memories[each(0..2)]
  with_tool(() => {
    write_file("large", large_file("cba") + each("", "}\n"))
    if each(false, true) { link_file("twin") }
    undisturbed = run_command("large -m {memory}")
    expect run_with_pause("large -m {memory}", :midway, () => Change.replaced.write("A = new\n"))
      == undisturbed
  })
}

test "whenever a small file changes, the result is all of one version or nothing" with scenarios {
  with_tool(() => {
    (first, second) = (large_file("c")[..9100] + "\n]\n", "b=\na=\n" + "#\n".repeat(each(0, 9000)))
    write_file("large", first)

    // That's every operation, since the run has fewer than 12.
    operation = each(1..=12)
    (result, paused) = sim.pause_at_file_operation(
      operation,
      1m,
      () => run_command("large"),
      _ => {
        wait(1s)
        write_file("large", second)
      },
    )

    if operation == 12 { expect paused is none }
    expect result == CommandResult { stdout: first }
      or result == CommandResult { stdout: second.replace("b=\na=", "a=\nb=") }
      or result == changed_result()
  })
}

test "a file that's replaced as the run starts is sorted whole, old or new" with scenarios {
  with_tool(() => {
    (first, second) = (large_file("cba"), "A = new\n" + large_file("cba"))
    write_file("large", first)

    // These operations go from before the opening to the first reads.
    result = run_with_pause_at("large -m 8M", each(1..=8), () => replace_file(second))
    expect result == CommandResult { stdout: large_file("abc") }
      or result == CommandResult { stdout: "A = new\n" + large_file("abc") }
  })
}

fn is_saved_beside(result: Str) -> Bool {
  main_host()
    .edit_disk(disk => disk.files.any((name, bytes) => name != "large" and bytes == result.bytes))
}

// How far a sort in place has got. All of its result waits under another name before it's saved.
type Stage = sorting | result_waiting | saved

fn Stage.now(text: Str, result: Str) -> Stage {
  if is_saved_beside(result) { return :result_waiting }
  if read_file("large") == text { :sorting } else { :saved }
}

// Has `write` change the file from `text` to `changed` during a sort in place. It's tried before
// every `step`th file operation, in a run of its own.
fn check_change_is_kept(command: Str, text: Str, changed: Str, step: Int, write: concurrent fn()) {
  (stale, fresh) = (run_command("", input: text).stdout, run_command("", input: changed))
  var operation = 1
  loop {
    write_file("large", text)
    (result, paused) = sim.pause_at_file_operation(
      operation,
      1m,
      () => run_command(command),
      _ => {
        stage = Stage.now(text, stale)
        write()
        stage
      },
    )

    match paused else return {
      // The run either notices the change, or only ever sees the changed file.
      :sorting => if result.exit_code == 2 {
        expect command.words().any(name => result == changed_result(name))
        expect read_file("large") == changed
      } else {
        expect result == CommandResult { ..fresh, stdout: "" }
        expect read_file("large") == if fresh.exit_code == 0 { fresh.stdout } else { changed }
      }
      // No program can look at a file and replace it in one step, and no read can see what's
      // written behind it. So nothing is promised for these last few operations.
      :result_waiting => {}
      :saved => expect read_file("large") == changed
    }

    operation += step
  }
}

const small_file = "c = x\nb [\n]\na = x\n"

test "whenever and however a file changes, a sort in place keeps the change" with scenarios {
  with_tool(() => {
    main_host().run_function(() => {
      file_details.make_symlink("large", "link") catch e { panic("{e}") }
    })

    command = each("large -o large", "link -o large", "large -o link")
    change = each(Change.all)
    changed = change.applied_to(small_file)
    check_change_is_kept(command, small_file, changed, 1, () => change.write(changed))
  })
}

test "a file that's replaced as a sort in place starts is still watched" with scenarios {
  with_tool(() => {
    write_file("large", "c = x\n")

    // These are the first look at `-o`, the opening, and the look at what was opened.
    (result, _) = sim.pause_at_file_operation(
      each(1..=3),
      1m,
      () => {
        process = start_command("large -o large")

        // It changes again while the run waits for its result to reach the disk.
        wait_for(1m, () => process.exit_code() is not none or is_saved_beside("a = y\nb = y\n"))
        main_host().edit_disk(disk => disk.write_file("large", "A = new\n"))
        process.wait_for_exit(1m)
      },
      _ => {
        replace_file("b = y\na = y\n")
        set_disk_fault(:slow(1s), optional: true)
      },
    )

    expect result == 2 and read_file("large") == "A = new\n"
  })
}

test "a sort in place that spills keeps a change too" with scenarios {
  set_time_limit(120s)
  memory = memories[each(0..2)]
  with_tool(() => {
    (command, text) = ("large -m {memory} -o large", large_file("cba"))
    changed = Change.lengthened.applied_to(text)
    check_change_is_kept(command, text, changed, 40, () => Change.lengthened.write(changed))
  })
}

test "a sort in place keeps an edit of any text that leaves the file's times alone" with scenarios {
  set_time_limit(120s)
  (text, memory, step) =
    each((small_file, "64M", 1), (large_file("cba"), "4M", 60), (large_file("cba"), "8M", 20))
  with_tool(() => {
    start = each(0, text.size / 2, text.size - 8)
    at = start + text[start..].find_or_end('x')
    changed = "{text[..at]}y{text[at + 1..]}"
    check_change_is_kept(
      "large -m {memory} -o large",
      text,
      changed,
      step,
      () => rewrite_unseen(changed),
    )
  })
}

test "an export that changes while it's read fails the comparison" with scenarios {
  memory = compare_memories[each(0..2)]
  with_tool(() => {
    write_file("large", large_file("cba"))
    change = each(Change.lengthened, Change.backdated, Change.garbled)
    command = "-m {memory} --compare {each("large in", "in large")} -o report"
    result =
      run_with_pause(command, :midway, () => change.write(change.applied_to(large_file("cba"))))
    expect result == changed_result()
    expect read_file("report") is none
  })
}

test "a report isn't saved over an export that only arrives while the other is read"
    with scenarios {
  with_tool(() => {
    write_file("first", large_file("a"))
    result =
      run_with_pause("--compare first large -o large", :in_older, () => replace_file("A = new\n"))
    expect result == CommandResult { exit_code: 2, stderr: out_message }
    expect read_file("large") == "A = new\n"
  })
}
