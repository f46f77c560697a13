// The `boiler` command: its arguments, its files and its exit codes.
import cli
import io
import system
import ./bench
import ./board { Board }
import ./button { min_press_ticks }
import ./controller { Controller }
import ./desk { Flat }
import ./diagnosis { Part }
import ./driver
import ./eeprom { Eeprom, NotStored }
import ./log
import ./memory { Memory }
import ./notes
import ./plant { Fault }
import ./repairs
import ./script { BadLine, Step }
import ./sequence { Settings }
import ./storage { Storage }
import ./visits { Outcome }

// The safety claims are about the driver's ticks, so nothing else may step the controller, work the
// board or change the memory. Recording a visit changes only the records, and clearing only those
// and the starts.
claim never uses Controller.tick except [driver.tick]
claim never uses Controller.power_up except [driver.power_up, driver.tick]
claim never uses Board except [driver.power_up, driver.tick]
claim never uses Eeprom.store except [driver.tick, repairs.record_visit, repairs.clear_history]
claim never uses driver.tick except [bench.run_tick]

claim never uses files except [
  files.read,
  io.make_folders,
  storage.read,
  Storage.open,
  Storage.store,
]

// Lights and supervises a simulated boiler. FOLDER holds one boiler's memory.
type Command =
  | run(folder: cli.File, script: cli.FileOrDash, Settings)  // run a boiler through a script
  | notes(folder: cli.File)  // print the note for the repairs desk
  | reset(folder: cli.File)  // press the reset button, to end a lockout
  | record(folder: cli.File, part: Text, result: ResultWord)  // record a visit to a part
  | clear(folder: cli.File)  // forget a boiler's starts and visits, once its job is done
  | desk(folders: Folders)  // list the jobs for the repairs desk, the most pressing first
  | faults  // list the faults for a script

Command is cli.Cli

type ResultWord = mended | sound | forget

// They aren't Files, since std/cli would refuse the whole list for one that's empty or `-`.
type Folders = List<cli.Setting> where it.size > 0

fn run(folder: Path, script_path: Path?, settings: Settings) -> u8 {
  // The whole script is read first, so that a mistake in it leaves the boiler as it was.
  steps = script.parse(io.reader_or_stdin(script_path).read_all())
  io.make_folders(folder)
  var eeprom = Storage.open(folder)
  with Eeprom = edit eeprom {
    bench.play(steps, settings, (ticks, text) => Console.print("{log.clock(ticks)}  {text}"))
  }

  exit_code(eeprom.memory)
}

fn print_notes(folder: Path) -> u8 {
  memory = storage.read(folder)
  for line in notes.write(memory).lines() { Console.print(line) }
  exit_code(memory)
}

// It goes through the controller, like any other press, so there's only one way to end a lockout.
fn reset(folder: Path) -> u8 {
  var eeprom = Storage.open(folder)
  was_locked = eeprom.memory.is_locked()
  press: List<Step> = [:wait(1), :button(true), :wait(min_press_ticks), :button(false), :wait(1)]
  with Eeprom = edit eeprom {
    bench.play(press, Settings {}, (_, _) => {})
  }

  Console.print(if was_locked { "The lockout is reset." } else { "It isn't locked out." })
  exit_code(eeprom.memory)
}

fn record(folder: Path, part_name: Str, word: ResultWord) -> u8 {
  // std/cli would spell the names with dashes, unlike the note and the desk's list.
  part = Part.from_name(part_name)
    else return report(2, "PART has to be one of {Part.all.map(known => known.name).join(", ")}")

  outcome: Outcome? = match word {
    :mended => :mended
    :sound => :sound
    :forget => none
  }

  var eeprom = Storage.open(folder)
  with Eeprom = edit eeprom {
    repairs.record_visit(part, outcome) catch error { return report_not_stored(error) }
  }

  Console.print(if outcome is none { "Forgotten." } else { "Recorded." })
  exit_code(eeprom.memory)
}

fn clear(folder: Path) -> u8 {
  var eeprom = Storage.open(folder)
  clearing = with Eeprom = edit eeprom {
    repairs.clear_history() catch error { return report_not_stored(error) }
  }

  Console.print(match clearing {
    :cleared => "Cleared."
    :locked_out => "It's locked out, so nothing was cleared."
    :urgent => "It's urgent, so nothing was cleared."
  })

  if clearing == :cleared { 0 } else { 1 }
}

fn list_jobs(folders: [cli.Setting]) -> u8 {
  flats = folders.map(folder => Flat { folder: folder.text(), memory: read_or_report(folder) })
  io.write_stdout(system.raw_name_bytes(desk.write(flats)))
  if flats.any(flat => flat.memory is none) { return 2 }
  if flats.any(flat => flat.memory is some(memory) and memory.is_locked()) { 1 } else { 0 }
}

// Refuses the same folders as `notes` does.
fn read_or_report(folder: cli.Setting) -> Memory? {
  if folder.text() is "" | "-" {
    _ = report(2, "\"{folder.text()}\" isn't accepted as a folder")
    return none
  }

  storage.read("{folder.setting()}") catch error {
    _ = report(2, "{error}")
    none
  }
}

fn list_faults() -> u8 {
  for fault in Fault.all {
    Console.print(if fault.has_degrees { "{fault.name} [N%]" } else { fault.name })
  }

  0
}

fn exit_code(memory: Memory) -> u8 {
  if memory.is_locked() { 1 } else { 0 }
}

fn report(code: u8, message: Str) -> u8 {
  io.report(code, "boiler: {system.unquoted_line(message)}")
}

fn report_not_stored(error: NotStored) -> u8 {
  report(3, "the memory can't be stored: {error.reason}")
}

fn perform(command: Command) -> u8 {
  match command {
    :run(folder, script_file, settings) => run(folder.path(), script_file.path(), settings)
    :notes(folder) => print_notes(folder.path())
    :reset(folder) => reset(folder.path())
    :record(folder, part, word) => record(folder.path(), part, word)
    :clear(folder) => clear(folder.path())
    :desk(folders) => list_jobs(folders)
    :faults => list_faults()
  }
}

fn main() -> u8 {
  command = cli.read<Command>("boiler") catch e { return cli.report(e) }
  perform(command) catch e {
    match e {
      BadLine(line) => report(2, "line {line.number}: {line.problem.message}")
      io.Error(error) => report(2, "{error}")
      NotStored(error) => report(3, "shut down, as the memory can't be stored: {error.reason}")
    }
  }
}
