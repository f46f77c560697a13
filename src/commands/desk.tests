// `desk`: its list of jobs and its exit codes.
import server/scenarios {
  CommandResult, check_concurrent, read_file_bytes, run_command, write_file,
}
import /src/main { play, with_tool }
import ./histories { mend_leak, try_air_switch }

test "the desk lists every folder, the most pressing first, and changes none" with scenarios {
  with_tool(() => {
    write_file("new/address", "Flat 3\n")
    write_file("bad/memory", "not a memory\n")
    try_air_switch()
    mend_leak()
    files = ["new", "flat", "bad", "gone", "leak"].map(name => "{name}/memory")
    contents = files.map(name => read_file_bytes("{name}"))
    stdout = """
      leak: URGENT, try a start
      gone: unreadable
      bad: no heat, check control_board
      flat: failing, check flue
      new: ok

      """
    expect run_command("desk new flat bad gone leak") == CommandResult {
      exit_code: 2,
      stdout,
      stderr: "boiler: \"gone/\": no such file or folder\n",
    }

    expect files.map(name => read_file_bytes("{name}")) == contents
    expect run_command("notes gone").exit_code == 2
  })
}

test "the desk exits with 1 for a lockout, and not for urgency alone" with scenarios {
  with_tool(() => {
    _ = play("")
    mend_leak()
    expect run_command("desk ./flat leak/ flat ./flat") == CommandResult {
      exit_code: 1,
      stdout: "leak/: URGENT, try a start\n./flat: ok\nflat: ok\n./flat: ok\n",
    }

    _ = run_command("reset leak")
    expect run_command("desk leak") == CommandResult { stdout: "leak: URGENT, try a start\n" }

    outcome = run_command("desk")
    expect outcome.exit_code == 2 and outcome.stdout == ""
  })
}

test "whatever `notes` refuses is unreadable, and hides no other job" with scenarios {
  with_tool(() => {
    mend_leak()
    write_file("odd/memory/stray", "")
    write_file("-/address", "")
    folder = each("odd", "heat", "-", "")
    expect run_command("notes '{folder}'").exit_code == 2

    outcome = run_command("desk '{folder}' leak")
    expect outcome.stdout == "leak: URGENT, try a start\n{folder}: unreadable\n"
    expect outcome.exit_code == 2 and outcome.stderr.lines().size == 1
  })
}

test "the desk waits for a running command" with scenarios {
  with_tool(() => {
    _ = run_command("run other heat")
    _ = play("")
    check_concurrent("run flat dead", "desk other flat")
  })
}
