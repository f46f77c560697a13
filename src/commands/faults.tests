// `faults`, and what a run makes of each kind: in the air, the valves, the supply and the flame.
import server/scenarios { CommandResult, run_command }
import /src/main { expect_log, play, sound_until, with_tool }
import ./histories { press_reset, slight_damp, two_leaks, unvented_leaks }

fn expect_stuck_note(readings: Str) {
  stdout = """
    LOCKED OUT: the flame circuit was stuck on.
    There's no heat until it's reset.

    Check first, in this order:
    1. control board
       - the flame circuit was stuck on

    Starts, newest first (! marks a poor reading):
         fan      air      gas    light    flame  leakage  result
       {readings}  the flame circuit was stuck on (lockout)

    """
  expect run_command("notes flat") == CommandResult { exit_code: 1, stdout }
}

test "every listed fault can be used in a script" with scenarios {
  with_tool(() => {
    names = run_command("faults").stdout
    expect names.lines().size == 17
    for line in names.lines() {
      expect play("fault {line.replace("[N%]", "50%")}").exit_code == 0
    }
  })
}

test "a stuck air switch never hides a blocked flue, before the fan starts or after"
    with scenarios {
  with_tool(() => {
    wait = each("130", "131", "20s")
    faults = "fault air_switch_stuck_closed\nfault flue_blocked\n"
    outcome = play("demand on\nwait {wait}\n{faults}wait 2m\npower off\npower on\nwait 2m\n")
    expect outcome.stdout.count("igniter on") == 0
    expect outcome.stdout.contains("LOCKED OUT: the air switch stayed closed while the fan was off")
  })
}

test "an air switch that sticks closed fails the attempt, so it can't hide a blocked flue"
    with scenarios {
  with_tool(() => {
    expect_log(
      play("demand on\nwait 20s\nfault air_switch_stuck_closed\nfault flue_blocked\nwait 1h\n"),
      1,
      sound_until("testing the inlet valve"),
      """
        0:00:20.0  > fault air_switch_stuck_closed
        0:00:20.0  > fault flue_blocked
        0:00:20.1  attempt 1 of 3 failed: the air switch was stuck closed
        0:00:30.1  standing by
        0:00:30.2  checking that the sensors are at rest
        0:00:33.2  attempt 2 of 3 failed: the air switch stayed closed while the fan was off
        0:00:43.2  standing by
        0:00:43.3  checking that the sensors are at rest
        0:00:46.3  LOCKED OUT: the air switch stayed closed while the fan was off
        0:00:56.3  waiting for a reset
        """,
    )

    stdout = """
      LOCKED OUT: the air switch stayed closed while the fan was off.
      There's no heat until it's reset.

      Check first, in this order:
      1. air pressure switch
         - the air switch stayed closed while the fan was off
         - the air switch was stuck closed

      Starts, newest first (! marks a poor reading):
           fan      air      gas    light    flame  leakage  result
             -        -        -        -        -   0.0 µA  the air switch stayed closed while the fan was off (lockout)
             -        -        -        -        -   0.0 µA  the air switch stayed closed while the fan was off
         1.8 s    0.6 s        -        -        -   0.0 µA  the air switch was stuck closed

      """
    expect run_command("notes flat") == CommandResult { exit_code: 1, stdout }
  })
}

test "a valve that starts to leak during the purge locks out before the spark" with scenarios {
  with_tool(() => {
    expect_log(
      play("demand on\nwait 30s\nfault outlet_leak\nwait 10s\n"),
      1,
      sound_until("both valves hold: purging"),
      """
        0:00:30.0  > fault outlet_leak
        0:00:32.8  LOCKED OUT: pressure fell between the shut valves
        """,
    )
  })
}

test "two leaking valves lock out before the spark, even with a low supply" with scenarios {
  with_tool(() => {
    // If the space can't be vented, its pressure is level, and only the time to fill shows them.
    (faults, second_part) = each(
      ("fault gas_low 18%", "gas pressure switch"),
      ("fault gas_low 25%\nfault outlet_stuck_shut", "outlet gas valve"),
    )
    outcome = play("fault inlet_leak\nfault outlet_leak\n{faults}\ndemand on\nwait 1m\n")
    expect outcome.exit_code == 1 and not outcome.stdout.contains("igniter on")

    note = run_command("notes flat").stdout
    expect note.contains("URGENT") and note.contains("1. inlet gas valve")
    expect note.contains("2. {second_part}")
  })
}

test "leaks that can't be vented are found as the space fills too soon" with scenarios {
  with_tool(() => {
    faults = ["inlet_leak", "outlet_leak", "outlet_stuck_shut", "gas_low 25%"]
    expect_log(play(unvented_leaks), 1, sound_until("inlet valve open, to fill", faults), """
      0:00:22.7  LOCKED OUT: gas was already between the valves when the inlet opened
      0:00:32.7  waiting for a reset
      """)
  })
}

test "gas that escapes on a low supply is an urgent lockout" with scenarios {
  with_tool(() => {
    outcome = play(two_leaks)
    expect outcome.exit_code == 1
    expect outcome.stdout.ends_with("""
      0:00:18.5  testing the inlet valve
      0:00:22.5  LOCKED OUT: pressure rose between the shut valves
      0:00:32.5  waiting for a reset

      """)
    expect run_command("notes flat").stdout.starts_with("""
      LOCKED OUT: pressure rose between the shut valves.
      URGENT: gas may be passing a valve. Don't reset it before a visit.

      Check first, in this order:
      1. inlet gas valve
      """)
  })
}

test "a gas switch that sticks while filling doesn't hide a leaking outlet" with scenarios {
  with_tool(() => {
    faults = "fault outlet_leak\ndemand on\nwait 24s\nfault gas_switch_stuck_closed\nwait 1m\n"
    outcome = play("{faults}fix outlet_leak\nfix gas_switch_stuck_closed\n{press_reset}wait 1m\n")
    expect_log(outcome, 0, sound_until("inlet valve open, to fill", faults: ["outlet_leak"]), """
      0:00:24.0  > fault gas_switch_stuck_closed
      0:00:25.5  testing the outlet valve
      0:00:29.5  LOCKED OUT: pressure fell between the shut valves
      0:00:39.5  waiting for a reset
      0:01:24.0  > fix outlet_leak
      0:01:24.0  > fix gas_switch_stuck_closed
      0:01:24.0  > button down
      0:01:29.0  > button up
      0:01:29.1  reset
      0:01:29.2  checking that the sensors are at rest
      0:01:32.2  fan on
      0:01:34.0  fan up to speed
      0:01:34.6  airflow proven: outlet valve open, to vent
      0:01:37.6  testing the inlet valve
      0:01:41.6  inlet valve open, to fill
      0:01:44.6  testing the outlet valve
      0:01:48.6  both valves hold: purging
      0:02:03.6  igniter on
      0:02:04.1  gas on
      0:02:04.5  flame seen: igniter off
      0:02:07.5  flame proven: heating
      """)

    stdout = """
      Ready to heat.

      Worth a look:
      1. outlet gas valve
         - pressure fell between the shut valves

      Starts, newest first (! marks a poor reading):
           fan      air      gas    light    flame  leakage  result
         1.8 s    0.6 s    0.5 s    0.4 s   4.8 µA   0.0 µA  heated
         1.8 s    0.6 s    0.5 s        -        -   0.0 µA  pressure fell between the shut valves (lockout)

      """
    expect run_command("notes flat") == CommandResult { stdout }
  })
}

test "a burner that's starved of gas isn't blamed on its igniter" with scenarios {
  with_tool(() => {
    _ = play("fault igniter_worn 10%\nfault gas_low 45%\ndemand on\nwait 4m\n")
    expect run_command("notes flat").stdout.contains("Check first, in this order:\n1. gas supply")
  })
}

test "a supply that comes back late in the trial isn't blamed on the igniter" with scenarios {
  with_tool(() => {
    dip = "fault gas_low\nwait 33\nfix gas_low\nwait 2s\n"
    expect_log(
      play("fault gas_low 45%\ndemand on\nwait 44s\n{dip}"),
      0,
      sound_until("both valves hold: purging", faults: ["gas_low 45%"]),
      """
        0:00:44.0  > fault gas_low
        0:00:44.5  igniter on
        0:00:45.0  gas on
        0:00:47.3  > fix gas_low
        0:00:48.0  attempt 1 of 3 failed: no pressure came with the inlet valve open
        """,
    )
    expect run_command("desk flat") == CommandResult { stdout: "flat: failing, check gas_supply\n" }
  })
}

test "a flame is seen through a little damp" with scenarios {
  with_tool(() => {
    stdout = sound_until("flame proven: heating", faults: ["rod_damp 10%"])
    expect play(slight_damp) == CommandResult { stdout }
  })
}

test "a flame that goes out isn't blamed on a circuit that works" with scenarios {
  with_tool(() => {
    expect_log(
      play("demand on\nwait 1m\nfault draught\nwait 5s\n"),
      0,
      sound_until("flame proven: heating"),
      """
        0:01:00.0  > fault draught
        0:01:00.8  attempt 1 of 3 failed: the flame went out
        """,
    )
  })
}

test "a flame that the rod can't see still shuts the valves when it goes out" with scenarios {
  with_tool(() => {
    (fault, symptom) = each(
      ("rod_dirty", "the flame current was too faint to trust"),
      ("rod_damp", "current leaked both ways through the flame rod"),
    )
    outcome = play("demand on\nwait 45s\nfault {fault}\nwait 1s\nfault draught\nwait 5s\n")
    expect_log(outcome, 0, sound_until("gas on"), """
      0:00:45.0  > fault {fault}
      0:00:46.0  > fault draught
      0:00:46.8  attempt 1 of 3 failed: {symptom}
      """)
  })
}

test "a flame that the rod can't see, and that stays alight, gets the whole trial" with scenarios {
  with_tool(() => {
    outcome = play("demand on\nwait 45s\nfault rod_dirty\nwait 5s\n", "--flame-loss 1")
    expect_log(outcome, 0, sound_until("gas on"), """
      0:00:45.0  > fault rod_dirty
      0:00:48.0  attempt 1 of 3 failed: the flame current was too faint to trust
      """)
  })
}

test "a flame circuit that sticks during a burn locks out once, until it's reset" with scenarios {
  with_tool(() => {
    outcome = play("demand on\nwait 2m\nfault flame_circuit_stuck\nfault draught\nwait 1h\n")
    expect_log(outcome, 1, sound_until("flame steady for a minute"), """
      0:02:00.0  > fault flame_circuit_stuck
      0:02:00.0  > fault draught
      0:02:00.1  LOCKED OUT: the flame circuit was stuck on
      """)
    expect_stuck_note("1.8 s    0.6 s    0.5 s    0.4 s   4.8 µA   0.0 µA")

    mending = "fault flame_circuit_stuck\ndemand on\nwait 1m\nfix flame_circuit_stuck\nwait 5s\n"
    stdout = """
      0:00:00.0  powered up LOCKED OUT: the flame circuit was stuck on
      0:00:00.0  > fault flame_circuit_stuck
      0:00:00.0  > demand on
      0:01:00.0  > fix flame_circuit_stuck
      0:01:00.1  waiting for a reset
      0:01:05.0  > button down
      0:01:08.0  > button up
      0:01:08.1  reset
      0:01:08.2  checking that the sensors are at rest
      0:01:11.2  fan on
      0:01:13.0  fan up to speed
      0:01:13.6  airflow proven: outlet valve open, to vent
      0:01:16.6  testing the inlet valve
      0:01:20.6  inlet valve open, to fill
      0:01:23.6  testing the outlet valve
      0:01:27.6  both valves hold: purging
      0:01:42.6  igniter on
      0:01:43.1  gas on
      0:01:43.5  flame seen: igniter off
      0:01:46.5  flame proven: heating

      """
    expect play("{mending}button down\nwait 3s\nbutton up\nwait 1m\n") == CommandResult { stdout }
  })
}

test "a flame circuit that sticks as the gas comes on proves no flame" with scenarios {
  with_tool(() => {
    outcome = play("demand on\nwait 45s\nfault flame_circuit_stuck\nwait 1m\n", "--attempts 5")
    expect_log(outcome, 1, sound_until("gas on"), """
      0:00:45.0  > fault flame_circuit_stuck
      0:00:45.1  LOCKED OUT: the flame circuit was stuck on
      """)
    expect_stuck_note("1.8 s    0.6 s    0.5 s        -        -   0.0 µA")
  })
}

test "a stuck flame circuit comes before another failure and the demand's end" with scenarios {
  with_tool(() => {
    upsets = "fault flame_circuit_stuck\nfault air_switch_stuck_open\ndemand off\n"
    steps = "demand on\nwait 1m\n{upsets}wait 1\nfix flame_circuit_stuck\nwait 20s\n"
    expect_log(play(steps, "--flame-loss 10"), 1, sound_until("flame proven: heating"), """
      0:01:00.0  > fault flame_circuit_stuck
      0:01:00.0  > fault air_switch_stuck_open
      0:01:00.0  > demand off
      0:01:00.1  LOCKED OUT: the flame circuit was stuck on
      0:01:00.1  > fix flame_circuit_stuck
      0:01:10.1  waiting for a reset
      """)
  })
}

test "a flame circuit that sticks with the gas off is a false flame" with scenarios {
  with_tool(() => {
    outcome = play("demand on\nwait 35s\nfault flame_circuit_stuck\nwait 1m\n")
    expect_log(outcome, 1, sound_until("both valves hold: purging"), """
      0:00:35.0  > fault flame_circuit_stuck
      0:00:35.1  LOCKED OUT: a flame was sensed with the gas off
      """)
  })
}
