// Runs the real main with `--natural`.
import server/scenarios { CommandResult, read_file, run_command, write_file }
import ./main { entries, memories, refusal, with_tool }

test "--natural puts numbered keys in turn, and nothing does without it" with scenarios {
  with_tool(() => {
    (one, two) = ("step1 = One\n", "# Keep this short.\nstep2 = Two\n  | and more\n")
    (ten, eleven) = ("step10 = Ten\n", "step11 = Eleven\n")
    input = "! Tutorial\n{ten}{two}{one}{eleven}"
    in_turn = "! Tutorial\n{one}{two}{ten}{eleven}"
    expect run_command("--natural", input: input) == CommandResult { stdout: in_turn }
    expect run_command("", input: input)
      == CommandResult { stdout: "! Tutorial\n{one}{ten}{eleven}{two}" }

    write_file("f", input)
    expect run_command("--natural f -o f") == CommandResult {}
    expect read_file("f") == in_turn
    expect run_command("--natural=yes f").exit_code == 2
    expect run_command("--help").stdout.contains("item2 is before item10")
  })
}

test "--natural sorts every level, but an ordered section keeps its sequence" with scenarios {
  with_tool(() => {
    write_file(
      "game.txt",
      "act10 \{\n  tip20 = a\n  tip3 = b\n}\nact9 [\n  say10 = c\n"
        + "  say2 \{\n    alt100 = d\n    alt99 = e\n  }\n  say1 = f\n]\nact8 = g\n",
    )
    stdout = "act8 = g\nact9 [\n  say10 = c\n  say2 \{\n    alt99 = e\n    alt100 = d\n  }\n"
      + "  say1 = f\n]\nact10 \{\n  tip3 = b\n  tip20 = a\n}\n"
    expect run_command("--natural game.txt -m 4M") == CommandResult { stdout }
  })
}

test "--natural takes signs, points and other scripts' digits as bytes" with scenarios {
  with_tool(() => {
    input = entries("v_1 v1.10 v10 v1a v v-10 v1.9 V20 v1 v-5 v: v2 v٢ v١٠")
    stdout = entries("V20 v v-5 v-10 v1 v1.9 v1.10 v1a v2 v10 v: v_1 v١٠ v٢")
    expect run_command("--natural", input: input) == CommandResult { stdout }
  })
}

test "--natural compares numbers of any length, and prints them as they were" with scenarios {
  with_tool(() => {
    (a, b) = ("take18446744073709551616", "take18446744073709551617")
    (c, d) = ("take{"9".repeat(29)}", "take1{"0".repeat(29)}")
    expect run_command(
      "--natural",
      input: entries("{d} take10 {b} take007 {c} take0 {a} take8 12 3"),
    ) == CommandResult { stdout: entries("3 12 take0 take007 take8 take10 {a} {b} {c} {d}") }
  })
}

test "keys that differ only in their zeros go by their bytes" with scenarios {
  with_tool(() => {
    expect run_command("--natural", input: entries("take7 take10 take007 take07 take6"))
      == CommandResult { stdout: entries("take6 take007 take07 take7 take10") }
  })
}

test "--natural has the same limit on a key" with scenarios {
  with_tool(() => {
    (small, large) = ("9".repeat(8190), "1" + "0".repeat(8190))
    expect run_command("--natural -m 4M", input: "{large}=\n{small}=\n")
      == CommandResult { stdout: "{small}=\n{large}=\n" }
    expect run_command("--natural -m 4M", input: "{large}0=\n")
      == refusal(1, "the key or its indentation is too long for this --memory")
  })
}

test "--natural sorts a file that spills, with or without workers" with scenarios {
  memory = memories[each(0..2)]
  with_tool(() => {
    numbered = List.filled_by(2400, n => "item{n} = {"x".repeat(990)}\n")
    write_file("large", numbered.sorted().join(""))
    expect run_command("--natural large -m {memory}") == CommandResult { stdout: numbered.join("") }
  })
}

test "--natural puts a comparison's changes in turn" with scenarios {
  with_tool(() => {
    write_file(
      "old.txt",
      "step10 = Ten\nstep2 = Two\ntalk [\n  say10 = a\n  say9 = b\n]\nstep9 = Nine\n",
    )
    write_file(
      "new.txt",
      "talk [\n  say10 = A\n  say9 = B\n]\nstep9 = Nine\nstep10 = TEN\n"
        + "step3 \{\n  tip12 = p\n  tip4 = q\n}\n",
    )
    stdout = "removed step2\n- Two\n"
      + "added step3 \{\nadded step3 \{ tip4\n+ q\nadded step3 \{ tip12\n+ p\n"
      + "changed step10\n- Ten\n+ TEN\n"
      + "changed talk [ say10\n- a\n+ A\nchanged talk [ say9\n- b\n+ B\n"
    expect run_command("--natural --compare old.txt new.txt")
      == CommandResult { exit_code: 3, stdout }
  })
}

test "--natural doesn't pair keys that differ only in their zeros" with scenarios {
  with_tool(() => {
    write_file("old.txt", "take7 = a\ntake10 = b\n")
    expect run_command("--natural --compare old.txt", input: "take10 = b\ntake007 = a\n")
      == CommandResult { exit_code: 3, stdout: "added take007\n+ a\nremoved take7\n- a\n" }
  })
}
