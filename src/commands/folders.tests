// Every command, on a folder that can't be read or that something else changes meanwhile.
import file_details
import io
import sim
import server/scenarios { CommandResult, main_host, read_file_bytes, run_command, write_file }
import /src/main { play, with_tool }
import ./histories { leak }

// What something else, which ignores the lock, does to the folder `flat`.
type Meddling = move_aside | remove | copy_in

// Each way leaves that memory in `flat`.
fn meddle(how: Meddling, contents: [u8]) {
  main_host().run_function(() => {
    match how {
      :move_aside => io.rename("flat", "aside")
      :remove => io.remove_tree("flat")
      :copy_in => {}
    }
  })

  write_file("flat/memory", contents)
}

// Starts `flat` with that memory, and puts the lockout there before each of the command's file
// operations in turn. Returns how the command ended each time, and the memory that it left.
fn meddle_throughout(
  command: Str,
  earlier: [u8],
  how: Meddling,
  locked: [u8],
) -> List<(CommandResult, List<u8>?)> {
  var endings = List<(CommandResult, List<u8>?)>()
  loop {
    main_host().run_function(() => io.remove_tree("aside"))
    meddle(:remove, earlier)
    (outcome, meddled) = sim.pause_at_file_operation(
      endings.size + 1,
      1m,
      () => run_command(command),
      _ => meddle(how, locked),
    )

    if meddled is none { return endings }
    endings.push((outcome, read_file_bytes("flat/memory")))
  }
}

fn leak_memory() -> List<u8> {
  _ = run_command("run leak -", input: leak)
  read_file_bytes("leak/memory") else panic("it was just saved")
}

test "a memory that can't be read isn't taken for a new boiler" with scenarios {
  with_tool(() => {
    write_file("flat/memory/stray", "")
    outcome = run_command(
      each("run flat heat", "notes flat", "reset flat", "record flat fan sound", "clear flat")
    )
    expect outcome.exit_code == 2 and outcome.stdout == ""
  })
}

test "every command refuses a memory that isn't an ordinary file, and changes nothing"
    with scenarios {
  with_tool(() => {
    _ = play(leak)
    locked = read_file_bytes("flat/memory")
    kind = each("broken link", "link", "link to itself", "pipe", "folder")
    made = main_host().run_function(() => {
      io.rename("flat/memory", "flat/kept")
      match kind {
        "broken link" => file_details.make_symlink("gone", "flat/memory")
        "link" => file_details.make_symlink("kept", "flat/memory")
        "link to itself" => file_details.make_symlink("memory", "flat/memory")
        "pipe" => file_details.make_pipe("flat/memory", 0o666)
        else => io.make_folders("flat/memory")
      }

      io.list("flat")
    })

    for command in [
      "desk flat",
      "notes flat",
      "run flat heat",
      "reset flat",
      "record flat fan sound",
      "clear flat",
    ] {
      outcome = run_command(command)
      expect outcome.stdout == if command == "desk flat" { "flat: unreadable\n" } else { "" }
      expect outcome.exit_code == 2 and outcome.stderr.contains("flat/memory")
    }

    expect main_host().run_function(() => io.list("flat")) == made
    expect read_file_bytes("flat/kept") == locked
  })
}

test "a run stops, and doesn't erase a lockout that's put in its boiler's place" with scenarios {
  with_tool(() => {
    locked = leak_memory()
    how = each(Meddling.all)
    (outcome, _) = sim.pause_at_file_operation(
      40,
      1m,
      () => play("demand on\n" + "wait 2m\npower off\npower on\n".repeat(5)),
      _ => meddle(how, locked),
    )

    expect run_command("desk flat").stdout == "flat: URGENT, check inlet_valve\n"
    expect outcome.exit_code == 3 and outcome.stdout.contains("igniter on")
    expect outcome.stderr.starts_with("boiler: shut down, as the memory can't be stored: \"flat/")
  })
}

test "whenever a lockout is put in the folder, no command overwrites it unread" with scenarios {
  with_tool(() => {
    write_file("spark", "demand on\nwait 45s\n")
    (script, command) = each(
      ("heat", "run flat spark"),
      ("dead", "reset flat"),
      ("heat", "record flat fan sound"),
      ("heat", "clear flat"),
    )
    _ = run_command("run flat {script}")
    earlier = read_file_bytes("flat/memory") else panic("it was just saved")
    undisturbed = run_command(command)

    locked = leak_memory()
    write_file("flat/memory", locked)
    informed = (run_command(command), read_file_bytes("flat/memory"))

    how = each(Meddling.all)
    var fates = meddle_throughout(command, earlier, how, locked).map(((outcome, left)) => {
      if (outcome, left) == informed { return "read" }
      if left != locked { return "lost" }
      if outcome == undisturbed { return "came after" }
      expect outcome.exit_code == 3 and outcome.stderr.contains("can't be stored: \"flat/")
      "refused"
    })

    // README.md's limit is a change between a save's last read of the file and its rename. Closing
    // the file, looking up its name and the rename are three operations.
    expect fates.count(fate => fate == "lost") <= if how == :copy_in { 3 } else { 0 }
    fates.dedup()
    expect fates.join(", ") is "read, refused, came after" | "read, refused, lost, came after"
  })
}

test "the desk lists a folder that's replaced before it has been read as it now is" with scenarios {
  with_tool(() => {
    _ = run_command("run flat dead")
    earlier = read_file_bytes("flat/memory") else panic("it was just saved")
    endings = meddle_throughout("desk flat", earlier, each(:move_aside, :remove), leak_memory())

    // Its last operation comes after it has looked.
    expect endings.size > 1
    for (outcome, _) in endings[..endings.size - 1] {
      expect outcome.stdout == "flat: URGENT, check inlet_valve\n"
    }
  })
}
