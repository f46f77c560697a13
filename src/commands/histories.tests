// What several commands' tests begin with. Each setup checks nothing, and its log is tested below.
import server/scenarios { CommandResult, run_command }
import /src/main { expect_log, play, sound_until, with_tool }

pub const leak = "fault inlet_leak\ndemand on\nwait 1m\n"
pub const two_leaks = "fault inlet_leak\nfault outlet_leak\nfault gas_low 60%\ndemand on\nwait 4m\n"
pub const press_reset = "button down\nwait 5s\nbutton up\n"
pub const slight_damp = "fault rod_damp 10%\ndemand on\nwait 1m\n"

pub const unvented_leaks = "fault inlet_leak\nfault outlet_leak\nfault outlet_stuck_shut\n"
  + "fault gas_low 25%\ndemand on\nwait 1m\n"

// With `--purge 100`, each cut comes during an ignition.
pub const two_power_cuts = "demand on\nwait 41s\npower off\nwait 5s\npower on\n"
  + "wait 41s\npower off\nwait 5s\npower on\nwait 20s\n"

const blocked_flue = "fault flue_blocked\ndemand on\nwait 1m\n"

const blocked_flue_retry =
  "fault flue_blocked\nwait 20s\nbutton down\nwait 3s\nbutton up\ndemand on\nwait 15s\n"

const air_switch_fails_once = "fault air_switch_stuck_open\ndemand on\nwait 25s\n"
  + "fix air_switch_stuck_open\nwait 50s\ndemand off\nwait 1\n"

const heat_then_leak = "fault igniter_worn 50%\ndemand on\nwait 1m\ndemand off\n"
  + "fault inlet_leak\nwait 20s\ndemand on\nwait 1m\n"

const leak_then_worn_fan = leak
  + "demand off\nbutton down\nwait 3s\nbutton up\nwait 1\nfault fan_worn\ndemand on\nwait 10s\n"

// The flue is blocked, and the air switch is replaced in vain.
pub fn try_air_switch() {
  _ = play(blocked_flue, "--attempts 1")
  _ = run_command("record flat air_switch mended")
  _ = play(blocked_flue_retry)
}

// The air switch fails a start and is replaced, and the boiler heats.
pub fn mend_air_switch() {
  _ = play(air_switch_fails_once)
  _ = run_command("record flat air_switch mended")
}

// The inlet leaks in the folder `leak`, and is mended.
pub fn mend_leak() {
  _ = run_command("run leak -", input: heat_then_leak)
  _ = run_command("record leak inlet_valve mended")
}

// The inlet leaks, the boiler is reset, and then its fan fails a start.
pub fn hide_leak() { _ = play(leak_then_worn_fan) }

test "a blocked flue fails again after the air switch is replaced" with scenarios {
  with_tool(() => {
    expect_log(
      play(blocked_flue, "--attempts 1"),
      1,
      sound_until("fan up to speed", faults: ["flue_blocked"]),
      """
        0:00:19.9  LOCKED OUT: the fan ran, but the air switch didn't close
        0:00:29.9  waiting for a reset
        """,
    )
    expect run_command("record flat air_switch mended")
      == CommandResult { exit_code: 1, stdout: "Recorded.\n" }

    stdout = """
      0:00:00.0  powered up LOCKED OUT: the fan ran, but the air switch didn't close
      0:00:00.0  > fault flue_blocked
      0:00:10.0  waiting for a reset
      0:00:20.0  > button down
      0:00:23.0  > button up
      0:00:23.0  > demand on
      0:00:23.1  reset
      0:00:23.2  checking that the sensors are at rest
      0:00:26.2  fan on
      0:00:28.0  fan up to speed
      0:00:33.0  attempt 1 of 3 failed: the fan ran, but the air switch didn't close

      """
    expect play(blocked_flue_retry) == CommandResult { stdout }
  })
}

test "an air switch that's mended between attempts lets the next one heat" with scenarios {
  with_tool(() => {
    expect_log(
      play(air_switch_fails_once),
      0,
      sound_until("fan up to speed", faults: ["air_switch_stuck_open"]),
      """
        0:00:19.9  attempt 1 of 3 failed: the fan ran, but the air switch didn't close
        0:00:25.0  > fix air_switch_stuck_open
        0:00:29.9  standing by
        0:00:30.0  checking that the sensors are at rest
        0:00:33.0  fan on
        0:00:34.8  fan up to speed
        0:00:35.4  airflow proven: outlet valve open, to vent
        0:00:38.4  testing the inlet valve
        0:00:42.4  inlet valve open, to fill
        0:00:45.4  testing the outlet valve
        0:00:49.4  both valves hold: purging
        0:01:04.4  igniter on
        0:01:04.9  gas on
        0:01:05.3  flame seen: igniter off
        0:01:08.3  flame proven: heating
        0:01:15.0  > demand off
        0:01:15.1  valves shut: clearing the flue
        """,
    )
    expect run_command("record flat air_switch mended") == CommandResult { stdout: "Recorded.\n" }
  })
}

test "an inlet that starts to leak between burns locks the next start out" with scenarios {
  with_tool(() => {
    expect_log(
      run_command("run leak -", input: heat_then_leak),
      1,
      sound_until("gas on", faults: ["igniter_worn 50%"]),
      """
        0:00:47.4  flame seen: igniter off
        0:00:50.4  flame proven: heating
        0:01:00.0  > demand off
        0:01:00.0  > fault inlet_leak
        0:01:00.1  valves shut: clearing the flue
        0:01:10.1  standing by
        0:01:20.0  > demand on
        0:01:20.1  checking that the sensors are at rest
        0:01:23.1  fan on
        0:01:24.9  fan up to speed
        0:01:25.5  airflow proven: outlet valve open, to vent
        0:01:28.5  testing the inlet valve
        0:01:29.1  LOCKED OUT: pressure rose between the shut valves
        0:01:39.1  waiting for a reset
        """,
    )
    expect run_command("record leak inlet_valve mended")
      == CommandResult { exit_code: 1, stdout: "Recorded.\n" }
  })
}

test "after a leak is reset, a start can fail before its valves are tested" with scenarios {
  with_tool(() => {
    expect_log(
      play(leak_then_worn_fan),
      0,
      sound_until("testing the inlet valve", faults: ["inlet_leak"]),
      """
        0:00:19.1  LOCKED OUT: pressure rose between the shut valves
        0:00:29.1  waiting for a reset
        0:01:00.0  > demand off
        0:01:00.0  > button down
        0:01:03.0  > button up
        0:01:03.1  reset
        0:01:03.1  > fault fan_worn
        0:01:03.1  > demand on
        0:01:03.2  checking that the sensors are at rest
        0:01:06.2  fan on
        0:01:11.2  attempt 1 of 3 failed: the fan wasn't up to speed
        """,
    )
  })
}
