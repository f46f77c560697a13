// Runs the real main on a simulated machine, for the tests of each command in commands/.
import server/scenarios { CommandResult, run_command }

pub const dead_igniter = "fault igniter_worn\ndemand on\nwait 3m\n"

const sound_stages = """
  0:00:10.0  standing by
  0:00:10.1  checking that the sensors are at rest
  0:00:13.1  fan on
  0:00:14.9  fan up to speed
  0:00:15.5  airflow proven: outlet valve open, to vent
  0:00:18.5  testing the inlet valve
  0:00:22.5  inlet valve open, to fill
  0:00:25.5  testing the outlet valve
  0:00:29.5  both valves hold: purging
  0:00:44.5  igniter on
  0:00:45.0  gas on
  0:00:45.4  flame seen: igniter off
  0:00:48.4  flame proven: heating
  0:01:48.4  flame steady for a minute
  """

pub fn with_tool(scene: fn()) {
  scenarios.run(
    main,
    autostart: false,
    files: [("heat", "demand on\nwait 1m\n"), ("dead", dead_igniter)],
    scene,
  )
}

pub fn play(steps: Str, options: Str = "") -> CommandResult {
  run_command("run flat - {options}", input: steps)
}

// The log of a script that gives those faults and calls for heat, as far as `stage`. Until then,
// the start goes just as a sound one does.
pub fn sound_until(
  stage: Str,
  faults: [Str] = [],
  power_up: Str = "powered up: clearing the flue",
) -> Text {
  var text = "0:00:00.0  {power_up}\n"
  for fault in faults { text.add("0:00:00.0  > fault {fault}\n") }
  "{text}0:00:00.0  > demand on\n{sound_stages.cut_text(stage).0}{stage}\n"
}

// Expects the whole log to be `opening` and then `rest`, with nothing on standard error.
pub fn expect_log(outcome: CommandResult, exit_code: u8, opening: Str, rest: Str) {
  expect outcome == CommandResult { exit_code, stdout: "{opening}{rest}\n" }
}
