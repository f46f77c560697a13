// `run`: its log, options and scripts, and the attempts that it counts whatever stops it.
import server/scenarios { CommandResult, check_concurrent, read_file, run_command, write_file }
import /src/main { dead_igniter, expect_log, play, sound_until, with_tool }
import ./histories { two_power_cuts }

test "a sound boiler lights, heats and shuts down" with scenarios {
  with_tool(() => {
    expect_log(
      play("demand on\nwait 2m\ndemand off\nwait 20s"),
      0,
      sound_until("flame steady for a minute"),
      """
        0:02:00.0  > demand off
        0:02:00.1  valves shut: clearing the flue
        0:02:10.1  standing by
        """,
    )
  })
}

test "the options set the purge, the flame's grace and the attempts" with scenarios {
  with_tool(() => {
    outcome =
      play("demand on\nwait 2m\nfault draught\nwait 1s", "--purge 300 --flame-loss 2 --attempts 1")
    expect outcome.stdout.contains("0:00:59.5  igniter on\n")
    expect outcome.stdout.contains("0:02:00.2  LOCKED OUT: the flame went out\n")
    expect outcome.exit_code == 1
  })
}

test "a mistake in the script or the options runs nothing" with scenarios {
  with_tool(() => {
    expect play("{dead_igniter}wait a bit").stderr.starts_with("boiler: line 4: expected wait")
    expect play("{dead_igniter}fix it") == CommandResult {
      exit_code: 2,
      stderr: "boiler: line 4: there's no such fault (`boiler faults` lists them)\n",
    }

    expect run_command("run flat nothing")
      == CommandResult { exit_code: 2, stderr: "boiler: \"nothing\": no such file or folder\n" }
    expect play(dead_igniter, each("--purge 99", "--flame-loss 11", "--attempts 0")).exit_code == 2
    expect read_file("flat/memory") is none
  })
}

test "a degree is refused for a fault that has none" with scenarios {
  with_tool(() => {
    expect play("demand on\nwait 1m\nfault inlet_leak 50%\n")
      == CommandResult { exit_code: 2, stderr: "boiler: line 3: that fault has no degrees\n" }
  })
}

test "switching on the power restarts the controller only if it was off" with scenarios {
  with_tool(() => {
    steps = "demand on\nwait 1m\npower on\nwait 1s\npower off\nwait 5s\npower on\nwait 10s\n"
    expect_log(play(steps), 0, sound_until("flame proven: heating"), """
      0:01:00.0  > power on
      0:01:01.0  > power off
      0:01:06.0  > power on
      0:01:06.0  powered up: clearing the flue
      0:01:16.0  standing by
      """)
  })
}

test "power cuts while it's heating never lock a sound boiler out" with scenarios {
  with_tool(() => {
    outcome = play("demand on\n" + "wait 1m\npower off\npower on\n".repeat(6))
    expect outcome.exit_code == 0 and outcome.stdout.count("flame proven") == 6
  })
}

test "a power cut during each ignition ends in a lockout" with scenarios {
  with_tool(() => {
    outcome = play("demand on\n" + "wait 46s\npower off\nwait 1\npower on\n".repeat(5))
    expect outcome.exit_code == 1 and outcome.stdout.count("igniter on") == 3
    expect outcome.stdout.contains("powered up after 2 failed attempts")
  })
}

test "a power cut during the last ignition is named as the lockout's cause" with scenarios {
  with_tool(() => {
    expect_log(
      play(two_power_cuts, "--purge 100 --attempts 2"),
      1,
      sound_until("both valves hold: purging"),
      """
        0:00:39.5  igniter on
        0:00:40.0  gas on
        0:00:40.4  flame seen: igniter off
        0:00:41.0  > power off
        0:00:46.0  > power on
        0:00:46.0  powered up after 1 failed attempt
        0:00:56.0  standing by
        0:00:56.1  checking that the sensors are at rest
        0:00:59.1  fan on
        0:01:00.9  fan up to speed
        0:01:01.5  airflow proven: outlet valve open, to vent
        0:01:04.5  testing the inlet valve
        0:01:08.5  inlet valve open, to fill
        0:01:11.5  testing the outlet valve
        0:01:15.5  both valves hold: purging
        0:01:25.5  igniter on
        0:01:26.0  gas on
        0:01:26.4  flame seen: igniter off
        0:01:27.0  > power off
        0:01:32.0  > power on
        0:01:32.0  powered up LOCKED OUT: the power or the demand stopped during ignition
        0:01:42.0  waiting for a reset
        """,
    )
  })
}

test "runs with different allowances share one count of attempts" with scenarios {
  with_tool(() => {
    // Each run is cut off in its first ignition.
    (allowances, sparks) = each(
      ("1 5 5 5 5 5", 1),
      ("2 5 5 5 5 5", 5),
      ("5 2 5 5 5 5", 2),
      ("5 5 5 1 5 5", 4),
      ("2 3 4 5 5 5", 5),
    )
    var log_text = ""
    for allowed in allowances.words() {
      log_text += play("demand on\nwait 46s\n", "--attempts {allowed}").stdout
    }

    expect log_text.count("igniter on") == sparks
    expect run_command("notes flat").exit_code == 1
  })
}

test "a lockout outlasts the command and a larger allowance, until the button is pressed"
    with scenarios {
  with_tool(() => {
    expect run_command("run flat dead").exit_code == 1

    outcome = run_command("run flat heat --attempts 5")
    expect outcome.exit_code == 1 and not outcome.stdout.contains("fan on")

    outcome_after_press = play("demand on\nwait 1\nbutton down\nwait 3s\nbutton up\nwait 1m")
    expect outcome_after_press.exit_code == 0
    expect outcome_after_press.stdout.contains("flame proven")
  })
}

test "a press that begins just as the lockout is logged ends it" with scenarios {
  with_tool(() => {
    steps = "demand on\nwait 45s\nfault draught\nwait 3s\nbutton down\nwait 5s\nbutton up\nwait 1\n"
    expect_log(play(steps, "--attempts 1"), 0, sound_until("gas on"), """
      0:00:45.0  > fault draught
      0:00:48.0  LOCKED OUT: the burner didn't light
      0:00:48.0  > button down
      0:00:53.0  > button up
      0:00:53.1  reset
      """)
  })
}

test "a damaged memory is a lockout, and is left as it was" with scenarios {
  with_tool(() => {
    write_file("flat/memory", "rubbish")
    outcome = run_command("run flat heat")
    expect outcome.exit_code == 1 and outcome.stdout.contains("memory was damaged")
    expect read_file("flat/memory") == "rubbish"
  })
}

test "with a full disk, it shuts down before it sparks" with scenarios {
  with_tool(() => {
    _ = play("")
    scenarios.set_disk_fault(:full)
    outcome = run_command("run flat heat")
    expect outcome.exit_code == 3 and outcome.stdout.ends_with("purging\n")
  })
}

test "two runs at once can't spend the same attempts" with scenarios {
  with_tool(() => {
    _ = play("")
    check_concurrent(
      "run flat dead",
      each("run flat dead", "run flat heat", "notes flat", "reset flat"),
    )
  })
}

test "a kill, a power loss or a failing disk never earns another spark" with scenarios {
  with_tool(() => {
    first = simulate(() => run_command("run flat dead"))
    scenarios.power_loss()
    second = run_command("run flat dead")
    expect first.stdout.count("igniter on") + second.stdout.count("igniter on") <= 3
    expect second.exit_code == 1 and not second.stdout.contains("damaged")
  })
}
