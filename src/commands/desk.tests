// `desk`: its list of jobs and its exit codes.
import server/scenarios {
  CommandResult, check_concurrent, read_file_bytes, run_command, write_file,
}
import /src/main { play, with_tool }
import ./histories { mend_leak, slight_damp, try_air_switch, two_power_cuts, unvented_leaks }

test "the desk lists every folder, the most pressing first, and changes none" with scenarios {
  with_tool(() => {
    write_file("new/address", "Flat 3\n")
    write_file("bad/memory", "not a memory\n")
    try_air_switch()
    mend_leak()
    files = ["new", "flat", "bad", "gone", "leak"].map(name => "{name}/memory")
    contents = files.map(name => read_file_bytes("{name}"))
    stdout = """
      leak: URGENT, try a start
      gone: unreadable
      bad: no heat, check control_board
      flat: failing, check flue
      new: ok

      """
    expect run_command("desk new flat bad gone leak") == CommandResult {
      exit_code: 2,
      stdout,
      stderr: "boiler: \"gone/\": no such file or folder\n",
    }

    expect files.map(name => read_file_bytes("{name}")) == contents
    expect run_command("notes gone").exit_code == 2
  })
}

test "the desk watches a damp rod, and rechecks a failure's only part if it was found sound"
    with scenarios {
  with_tool(() => {
    _ = play(two_power_cuts, "--purge 100 --attempts 2")
    expect run_command("reset flat") == CommandResult { stdout: "The lockout is reset.\n" }
    expect run_command("record flat wiring sound") == CommandResult { stdout: "Recorded.\n" }
    _ = run_command("run damp -", input: slight_damp)
    _ = run_command("run leak -", input: unvented_leaks)
    stdout = """
      leak: URGENT, check inlet_valve
      flat: failing, recheck wiring
      damp: watch, check rod_seal

      """
    expect run_command("desk damp flat leak") == CommandResult { exit_code: 1, stdout }

    expect run_command("record flat wiring forget") == CommandResult { stdout: "Forgotten.\n" }
    expect run_command("desk flat") == CommandResult { stdout: "flat: failing, check wiring\n" }
  })
}

test "the desk exits with 1 for a lockout, and not for urgency alone" with scenarios {
  with_tool(() => {
    _ = play("")
    mend_leak()
    expect run_command("desk ./flat leak/ flat ./flat") == CommandResult {
      exit_code: 1,
      stdout: "leak/: URGENT, try a start\n./flat: ok\nflat: ok\n./flat: ok\n",
    }

    _ = run_command("reset leak")
    expect run_command("desk leak") == CommandResult { stdout: "leak: URGENT, try a start\n" }

    outcome = run_command("desk")
    expect outcome.exit_code == 2 and outcome.stdout == ""
  })
}

test "whatever `notes` refuses is unreadable, and hides no other job" with scenarios {
  with_tool(() => {
    mend_leak()
    write_file("odd/memory/stray", "")
    write_file("-/address", "")
    folder = each("odd", "heat", "-", "")
    expect run_command("notes '{folder}'").exit_code == 2

    outcome = run_command("desk '{folder}' leak")
    expect outcome.stdout == "leak: URGENT, try a start\n{folder}: unreadable\n"
    expect outcome.exit_code == 2 and outcome.stderr.lines().size == 1
  })
}

test "the desk waits for a running command" with scenarios {
  with_tool(() => {
    _ = run_command("run other heat")
    _ = play("")
    check_concurrent("run flat dead", "desk other flat")
  })
}
