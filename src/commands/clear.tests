// `clear`: what it forgets, what it keeps and when it refuses.
import server/scenarios {
  CommandResult, check_all_or_nothing, check_concurrent, read_file, read_file_bytes, run_command,
  write_file,
}
import /src/main { expect_log, play, sound_until, with_tool }
import ./histories { hide_leak, mend_air_switch, mend_leak }

const cleared = CommandResult { stdout: "Cleared.\n" }

const not_cleared = CommandResult {
  exit_code: 1,
  stdout: "It's locked out, so nothing was cleared.\n",
}

const no_starts = "\nNo starts are on record.\n"

test "a cleared boiler reads as a new one, and its other files are left alone" with scenarios {
  with_tool(() => {
    write_file("flat/address", "Flat 3\n")
    mend_air_switch()
    expect run_command("desk flat") == CommandResult { stdout: "flat: watch, check flue\n" }
    expect run_command("clear flat") == cleared
    expect run_command("notes flat") == CommandResult { stdout: "Ready to heat.\n{no_starts}" }
    expect run_command("desk flat") == CommandResult { stdout: "flat: ok\n" }
    expect read_file("flat/address") == "Flat 3\n"
  })
}

test "a failed attempt still counts toward a lockout after clearing" with scenarios {
  with_tool(() => {
    mend_air_switch()
    expect run_command("clear flat") == cleared

    steps = "fault fan_worn\ndemand on\nwait 20s\n"
    expect_log(
      play(steps),
      0,
      sound_until("fan on", faults: ["fan_worn"]),
      "0:00:18.1  attempt 1 of 3 failed: the fan wasn't up to speed",
    )
    expect run_command("clear flat") == cleared
    expect run_command("notes flat")
      == CommandResult { stdout: "Not locked out, but 1 attempt has failed.\n{no_starts}" }
    expect run_command("desk flat") == CommandResult { stdout: "flat: ok\n" }

    expect_log(
      play(steps, "--attempts 2"),
      1,
      sound_until("fan on", faults: ["fan_worn"], power_up: "powered up after 1 failed attempt"),
      "0:00:18.1  LOCKED OUT: the fan wasn't up to speed",
    )
    expect run_command("clear flat") == not_cleared
  })
}

test "a boiler with nothing to forget is cleared, but a missing folder isn't" with scenarios {
  with_tool(() => {
    write_file("flat/address", "Flat 3\n")
    expect run_command("clear flat") == cleared
    expect read_file("flat/memory") is none
    expect run_command("clear falt")
      == CommandResult { exit_code: 2, stderr: "boiler: \"falt/\": no such file or folder\n" }
    expect run_command("notes falt").exit_code == 2
  })
}

test "a lockout has to be reset before clearing, even a damaged memory's" with scenarios {
  with_tool(() => {
    if each(false, true) { write_file("flat/memory", "rubbish") }
    _ = run_command("run flat dead")
    locked = read_file_bytes("flat/memory")
    expect run_command("clear flat") == not_cleared
    expect read_file_bytes("flat/memory") == locked

    _ = run_command("reset flat")
    expect run_command("clear flat") == cleared
    expect run_command("notes flat") == CommandResult { stdout: "Ready to heat.\n{no_starts}" }
  })
}

test "a leak can't be cleared until the boiler heats" with scenarios {
  with_tool(() => {
    mend_leak()
    expect run_command("clear leak") == not_cleared
    _ = run_command("reset leak")
    expect run_command("clear leak").exit_code == 1
    expect run_command("desk leak") == CommandResult { stdout: "leak: URGENT, try a start\n" }

    _ = run_command("run leak heat")
    expect run_command("clear leak") == cleared
    expect run_command("desk leak") == CommandResult { stdout: "leak: ok\n" }
  })
}

test "an urgent boiler isn't cleared" with scenarios {
  with_tool(() => {
    hide_leak()
    urgent = read_file_bytes("flat/memory")
    expect run_command("clear flat")
      == CommandResult { exit_code: 1, stdout: "It's urgent, so nothing was cleared.\n" }
    expect read_file_bytes("flat/memory") == urgent
  })
}

test "a cleared memory that can't be stored says so, and the history stays" with scenarios {
  with_tool(() => {
    mend_air_switch()
    uncleared = read_file_bytes("flat/memory")
    scenarios.set_disk_fault(:full)
    outcome = run_command("clear flat")
    expect outcome.exit_code == 3 and outcome.stdout == ""
    expect outcome.stderr.starts_with("boiler: the memory can't be stored: ")
    expect read_file_bytes("flat/memory") == uncleared
  })
}

test "whichever sync fails, even after the file is replaced, the history stays" with scenarios {
  with_tool(() => {
    mend_air_switch()
    uncleared = read_file_bytes("flat/memory")

    // The folder is synced as it's opened. Then the new file is, and the folder after the rename.
    (sync, exit_code) = each(("sync_yielding, 1", 2), ("sync, 1", 3), ("sync_yielding, 2", 3))
    fault = "error(Disk.{sync}, failed(other))"
    outcome = simulate(replay: fault, () => run_command("clear flat"))
    expect outcome.exit_code == exit_code and outcome.stdout == "" and outcome.stderr != ""
    expect read_file_bytes("flat/memory") == uncleared

    scenarios.power_loss()
    expect read_file_bytes("flat/memory") == uncleared
  })
}

test "whatever fails, a boiler is cleared completely or not at all" with scenarios {
  with_tool(() => {
    mend_air_switch()
    check_all_or_nothing("clear flat", reads: ["notes flat"])
  })
}

test "clearing during another command loses no attempt, lockout or later visit" with scenarios {
  with_tool(() => {
    mend_air_switch()
    other = each("run flat dead", "run flat heat", "record flat fan sound", "clear flat")
    check_concurrent("clear flat", other)
  })
}

test "clearing waits for a running command" with scenarios {
  with_tool(() => {
    mend_air_switch()
    check_concurrent("run flat dead", "clear flat")
  })
}
