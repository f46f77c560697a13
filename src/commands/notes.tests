// `notes`: what the note says after runs, resets and visits.
import server/scenarios { CommandResult, run_command }
import /src/main { expect_log, play, sound_until, with_tool }
import ./histories { hide_leak, mend_leak, press_reset, try_air_switch, two_leaks }

const was_reset = "URGENT: it was reset after a possible gas leak, and hasn't heated since.\n"

const possible_leak =
  "Possible leak: pressure rose between the shut valves (inlet_valve, gas_switch).\n"

test "the notes come from an earlier run, and a mistyped folder isn't a sound boiler"
    with scenarios {
  with_tool(() => {
    _ = run_command("run flat dead")
    outcome = run_command("notes flat")
    expect outcome.exit_code == 1 and outcome.stdout.contains("\n1. igniter\n")
    expect run_command("notes falt")
      == CommandResult { exit_code: 2, stderr: "boiler: \"falt/\": no such file or folder\n" }
  })
}

test "once the air switch has been tried, the note sends for the flue" with scenarios {
  with_tool(() => {
    try_air_switch()
    stdout = """
      Not locked out, but 1 attempt has failed.

      Check first, in this order:
      1. flue (look for a blockage or a draught)
         - the fan ran, but the air switch didn't close
      2. air pressure switch
         - the fan ran, but the air switch didn't close
         - already tried

      Visits, newest first:
      - air_switch: mended, but still failing

      Starts, newest first (! marks a poor reading):
           fan      air      gas    light    flame  leakage  result
         1.8 s        -        -        -        -   0.0 µA  the fan ran, but the air switch didn't close
         1.8 s        -        -        -        -   0.0 µA  the fan ran, but the air switch didn't close (lockout)

      """
    expect run_command("notes flat") == CommandResult { stdout }
  })
}

test "a mended leak stays urgent and locked out" with scenarios {
  with_tool(() => {
    mend_leak()
    stdout = """
      LOCKED OUT: pressure rose between the shut valves.
      URGENT: gas may be passing a valve. Don't reset it before a visit.

      Check first, in this order:
      1. inlet gas valve
         - pressure rose between the shut valves
      2. gas pressure switch
         - pressure rose between the shut valves

      Worth a look:
      1. igniter
         - lighting took 2.4 s, where at most 1.0 s is sound

      Visits, newest first:
      - inlet_valve: mended, no start since

      Starts, newest first (! marks a poor reading):
           fan      air      gas    light    flame  leakage  result
         1.8 s    0.6 s        -        -        -   0.0 µA  pressure rose between the shut valves (lockout)
         1.8 s    0.6 s    0.5 s    2.4 s!  4.8 µA   0.0 µA  heated

      """
    expect run_command("notes leak") == CommandResult { exit_code: 1, stdout }
  })
}

test "a leak's note stays urgent through a reset, a power cut and failed starts" with scenarios {
  with_tool(() => {
    expect_log(
      play("{two_leaks}demand off\n{press_reset}wait 1\npower off\nwait 1m\npower on\nwait 1m"),
      0,
      sound_until("testing the inlet valve", faults: ["inlet_leak", "outlet_leak", "gas_low 60%"]),
      """
        0:00:22.5  LOCKED OUT: pressure rose between the shut valves
        0:00:32.5  waiting for a reset
        0:04:00.0  > demand off
        0:04:00.0  > button down
        0:04:05.0  > button up
        0:04:05.1  reset
        0:04:05.1  > power off
        0:05:05.1  > power on
        0:05:05.1  powered up: clearing the flue
        0:05:15.1  standing by
        """,
    )

    rest = """

      Check first, in this order:
      1. inlet gas valve
         - pressure rose between the shut valves
      2. gas pressure switch
         - pressure rose between the shut valves

      Starts, newest first (! marks a poor reading):
           fan      air      gas    light    flame  leakage  result
         1.8 s    0.6 s        -        -        -   0.0 µA  pressure rose between the shut valves (lockout)

      """
    expect run_command("notes flat") == CommandResult { stdout: was_reset + rest }

    warning = was_reset + possible_leak
    _ = play("fault igniter_worn\ndemand on\nwait 50s")
    expect run_command("notes flat").stdout.starts_with("{warning}Not locked out, but 1 attempt")

    // These are enough to push the leak out of the ring.
    for _ in 0..3 {
      _ = run_command("run flat dead")
      expect run_command("notes flat").stdout.starts_with("{warning}LOCKED OUT: the burner")
      expect run_command("reset flat") == CommandResult { stdout: "The lockout is reset.\n" }
    }

    // The flame is proven at 48.4 seconds.
    _ = play("demand on\nwait 483")
    expect run_command("notes flat").stdout.starts_with(was_reset)
    _ = play("demand on\nwait 484")
    expect not run_command("notes flat").stdout.contains("URGENT")
  })
}

test "a dirty rod that misses the flame isn't blamed on the igniter" with scenarios {
  with_tool(() => {
    _ = play("{two_leaks}demand off\n{press_reset}wait 1\npower off\nwait 1m\npower on\nwait 1m")
    outcome = play("fault rod_dirty\ndemand on\nwait 4m\n")
    expect outcome.exit_code == 1
    for line in [
      "0:00:45.0  gas on\n0:00:48.0  attempt 1 of 3 failed",
      "0:01:33.0  gas on\n0:01:36.0  attempt 2 of 3 failed",
      "0:02:21.0  gas on\n0:02:24.0  LOCKED OUT",
    ] {
      expect outcome.stdout.contains("{line}: the flame current was too faint to trust\n")
    }

    stdout = """
      URGENT: it was reset after a possible gas leak, and hasn't heated since.
      Possible leak: pressure rose between the shut valves (inlet_valve, gas_switch).
      LOCKED OUT: the flame current was too faint to trust.
      There's no heat until it's reset.

      Check first, in this order:
      1. flame rod
         - the flame current was too faint to trust
      2. gas supply (check the meter and its credit)
         - the flame current was too faint to trust

      Worth a look:
      1. inlet gas valve
         - pressure rose between the shut valves

      Starts, newest first (! marks a poor reading):
           fan      air      gas    light    flame  leakage  result
         1.8 s    0.6 s    0.4 s        -        -   0.0 µA  the flame current was too faint to trust (lockout)
         1.8 s    0.6 s    0.4 s        -        -   0.0 µA  the flame current was too faint to trust
         1.8 s    0.6 s    0.5 s        -        -   0.0 µA  the flame current was too faint to trust
         1.8 s    0.6 s        -        -        -   0.0 µA  pressure rose between the shut valves (lockout)

      """
    expect run_command("notes flat") == CommandResult { exit_code: 1, stdout }
  })
}

test "an urgent note and the desk name the valve, however many starts fail for another cause"
    with scenarios {
  with_tool(() => {
    hide_leak()
    rest = """
      Not locked out, but 1 attempt has failed.

      Check first, in this order:
      1. fan
         - the fan wasn't up to speed
      2. control board
         - the fan wasn't up to speed

      Worth a look:
      1. inlet gas valve
         - pressure rose between the shut valves

      Starts, newest first (! marks a poor reading):
           fan      air      gas    light    flame  leakage  result
             -        -        -        -        -   0.0 µA  the fan wasn't up to speed
         1.8 s    0.6 s        -        -        -   0.0 µA  pressure rose between the shut valves (lockout)

      """
    expect run_command("notes flat") == CommandResult { stdout: was_reset + possible_leak + rest }

    ending = " (possible leak: inlet_valve, gas_switch)\n"
    expect run_command("desk flat") == CommandResult { stdout: "flat: URGENT, check fan{ending}" }

    // These push the leak out of the ring, and no record moves or hides its parts.
    for _ in 0..3 {
      _ = run_command("reset flat")
      _ = run_command("run flat dead")
    }

    _ = run_command("record flat inlet_valve sound")
    _ = run_command("record flat igniter mended")
    expect run_command("notes flat").stdout.starts_with("{was_reset}{possible_leak}LOCKED OUT")
    expect run_command("desk flat").stdout == "flat: URGENT, try a start{ending}"
  })
}
