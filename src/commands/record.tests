// `record`: storing a visit, and how long its record lasts.
import server/scenarios {
  CommandResult, check_all_or_nothing, check_concurrent, read_file_bytes, run_command, write_file,
}
import /src/main { play, with_tool }

const part_names = "fan air_switch flue gas_supply gas_switch inlet_valve outlet_valve igniter "
  + "flame_rod rod_seal control_board wiring"

test "any part can be recorded and forgotten, and a lockout stays" with scenarios {
  with_tool(() => {
    exit_code = run_command("run flat {each("heat", "dead")}").exit_code
    unvisited = read_file_bytes("flat/memory")
    for part in part_names.words() {
      for word in ["mended", "sound"] {
        expect run_command("record flat {part} {word}")
          == CommandResult { exit_code, stdout: "Recorded.\n" }
        expect read_file_bytes("flat/memory") != unvisited
      }

      for _ in 0..2 {
        expect run_command("record flat {part} forget")
          == CommandResult { exit_code, stdout: "Forgotten.\n" }
        expect read_file_bytes("flat/memory") == unvisited
      }
    }
  })
}

test "a wrong word or a missing folder records nothing" with scenarios {
  with_tool(() => {
    _ = run_command("run flat dead")
    unvisited = read_file_bytes("flat/memory")
    for words in [
      "flat pump mended",
      "flat air-switch mended",
      "flat Fan sound",
      "flat '' sound",
      "flat fan fixed",
      "flat fan",
      "flat fan sound sound",
      "falt fan sound",
      "falt fan forget",
    ] {
      outcome = run_command("record {words}")
      expect outcome.exit_code == 2 and outcome.stdout == "" and outcome.stderr != ""
    }

    expect read_file_bytes("flat/memory") == unvisited
    expect run_command("notes falt").exit_code == 2
  })
}

test "a record counts each start once, however the start ends" with scenarios {
  with_tool(() => {
    _ = play("")
    _ = run_command("record flat flue mended")

    // The flame is proven and then lost, so the start's row doesn't show `heated`.
    _ = play("demand on\nwait 2m\nfault draught\nwait 5s")
    expect run_command("notes flat").stdout.contains("- flue: mended, but still failing\n")

    ending = each("demand off\nwait 20s\ndemand on\n", "power off\npower on\n")
    _ = play("demand on\n" + "wait 2m\n{ending}".repeat(7))
    expect run_command("notes flat").stdout.contains("- flue: mended, and has heated\n")

    _ = run_command("run flat heat")
    expect not run_command("notes flat").stdout.contains("Visits")
  })
}

test "a fan that was found sound is checked again once it's slow" with scenarios {
  with_tool(() => {
    write_file("flat/address", "Flat 4\n")
    expect run_command("record flat fan sound") == CommandResult { stdout: "Recorded.\n" }

    wear = "fault fan_worn 50%\ndemand on\nwait 1m\ndemand off\nwait 1m\n"
    outcome = play("{wear}fault fan_worn 70%\ndemand on\nwait 1m\n", "--attempts 1")
    expect outcome.exit_code == 1
    expect outcome.stdout.contains("0:02:08.1  LOCKED OUT: the fan wasn't up to speed\n")
    expect run_command("desk flat").stdout == "flat: no heat, check fan\n"

    stdout = """
      LOCKED OUT: the fan wasn't up to speed.
      There's no heat until it's reset.

      Check first, in this order:
      1. fan
         - the fan wasn't up to speed
         - the fan took 3.6 s, where at most 2.5 s is sound
      2. control board
         - the fan wasn't up to speed

      Starts, newest first (! marks a poor reading):
           fan      air      gas    light    flame  leakage  result
             -        -        -        -        -   0.0 µA  the fan wasn't up to speed (lockout)
         3.6 s!   0.1 s    0.5 s    0.4 s   4.8 µA   0.0 µA  heated

      """
    expect run_command("notes flat") == CommandResult { exit_code: 1, stdout }
  })
}

test "recording a visit doesn't end a damaged memory's lockout" with scenarios {
  with_tool(() => {
    write_file("flat/memory", "rubbish")
    expect run_command("record flat control_board {each("mended", "forget")}").exit_code == 1
    outcome = run_command("run flat heat")
    expect outcome.exit_code == 1 and outcome.stdout.contains("memory was damaged")
  })
}

test "a damaged memory loses its records" with scenarios {
  with_tool(() => {
    _ = play("")
    _ = run_command("record flat flue sound")
    contents = read_file_bytes("flat/memory") else panic("it was just saved")
    write_file("flat/memory", contents[1..])
    expect not run_command("notes flat").stdout.contains("Visits")
  })
}

test "a record that can't be stored says so" with scenarios {
  with_tool(() => {
    _ = run_command("run flat dead")
    scenarios.set_disk_fault(:full)
    outcome = run_command("record flat igniter mended")
    expect outcome.exit_code == 3 and outcome.stdout == ""
    expect outcome.stderr.starts_with("boiler: the memory can't be stored: ")
  })
}

test "whatever fails, a visit is recorded completely or not at all" with scenarios {
  with_tool(() => {
    _ = run_command("run flat heat")
    check_all_or_nothing("record flat igniter mended", reads: ["notes flat"])
  })
}

test "a visit that's recorded during another command loses nothing of either" with scenarios {
  with_tool(() => {
    _ = play("")
    check_concurrent("record flat igniter mended", each("run flat dead", "record flat fan sound"))
  })
}
