// `reset`, which ends a lockout.
import server/scenarios { CommandResult, check_all_or_nothing, run_command, write_file }
import /src/main { with_tool }

test "a reset ends a lockout, and keeps the evidence" with scenarios {
  with_tool(() => {
    _ = run_command("run flat dead")
    expect run_command("reset flat") == CommandResult { stdout: "The lockout is reset.\n" }
    expect run_command("reset flat") == CommandResult { stdout: "It isn't locked out.\n" }
    expect run_command("notes flat").stdout.contains("\n1. igniter\n")
    expect run_command("run flat heat").stdout.contains("flame proven")
    expect run_command("reset falt").exit_code == 2
  })
}

test "a reset replaces a damaged memory" with scenarios {
  with_tool(() => {
    write_file("flat/memory", "")
    expect run_command("reset flat").exit_code == 0
    expect run_command("run flat heat").exit_code == 0
  })
}

test "whatever fails, a reset happens completely or not at all" with scenarios {
  with_tool(() => {
    _ = run_command("run flat dead")
    check_all_or_nothing("reset flat", reads: ["notes flat"])
  })
}
