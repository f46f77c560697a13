import codec
import file_details
import system { FakeDisk }
import ./desk { line_for }
import ./starts { Start }

fn locked_memory() -> Memory {
  var memory = Memory.new()
  memory.record_success(Start { fan_ticks: 18, air_ticks: 6, flame: 48 })
  memory.record_failure(Start { fan_ticks: 18 }, :inlet_leak, 3)
  memory
}

test "any memory reads back as it was written" (memory: Memory) {
  expect decode(encode(memory)) == memory
}

test "a flipped bit or a lost tail reads as damage, which is a lockout" {
  contents = encode(locked_memory())
  for at in 0..contents.size {
    expect decode(contents[..at]) == Memory.damaged()
    for bit in 0..8 {
      var changed = copy contents
      changed[at] ^= u8(1 << bit)
      expect decode(changed) == Memory.damaged()
    }
  }

  expect Memory.damaged().is_locked()
}

test "contents that aren't a memory are damage, even with the right checksum" {
  var contents = copy each("", "rubbish").bytes
  contents.put_le32(crc.crc32(0, contents))
  expect decode(contents) == Memory.damaged()
}

test "a stored lockout outlasts a power cut" with Fs, Disk, FileInfo, FileControl = FakeDisk.new() {
  io.make_folders("flat")
  expect read("flat") == Memory.new()
  with Eeprom = Storage.open("flat") { expect Eeprom.store(locked_memory()) == :done }
  Disk.restart(each(0..10))
  expect read("flat") == locked_memory()
}

test "a save stores nothing after any change to the file, or to the folder that has its name"
    with Fs, Disk, FileInfo, FileControl = FakeDisk.new() {
  io.make_folders("flat")
  io.save("flat/memory", "rubbish")
  var storage = Storage.open("flat")
  match each("damaged again", "removed", "linked", "moved", "copied") {
    "damaged again" => io.save("flat/memory", "garbage")
    "removed" => io.remove("flat/memory")
    "linked" => {
      io.rename("flat/memory", "flat/kept")
      file_details.make_symlink("kept", "flat/memory")
    }
    "moved" => io.rename("flat", "aside")
    else => {
      io.rename("flat", "aside")
      io.make_folders("flat")
      io.copy_file("aside/memory", "flat/memory")
    }
  }

  files = copy Fs.files
  expect storage.store(Memory.new()) is :failed(_)
  expect Fs.files == files
}

test "putting a memory back after a failed save doesn't overwrite a lockout"
    with Fs, Disk, FileInfo, FileControl = FakeDisk.new() {
  io.make_folders("flat")
  var storage = Storage.open("flat")
  Disk.sync_yielding.answer_next(:failed(:other))
  expect storage.store(Memory.damaged()) is :failed(_)
  expect Fs.files.has("flat/memory")

  io.save("flat/memory", encode(locked_memory()))
  expect storage.store(Memory.new()) is :failed(_)
  expect io.read("flat/memory") == encode(locked_memory())
}

test "a memory that the first version wrote still opens" {
  hex = "82c26d7cb4c1858ec0534d825ed1d8f40368886a2f6a313e37f65aa65dd798cc"
    + "b858cb00e012040005061830886a2f6a313e37f65aa65dd798ccb858cb00c090"
    + "111204000406e0886a2f6a313e37f65aa65dd798ccb858cbe0c0534de0e001e0"
    + "e0e0e0e0e0e0e06c705b23"
  memory = decode(codec.from_hex(hex) else panic("it's hex"))
  expect memory.latch == :locked(:false_flame)
  expect memory.starts.newest_first().map(start => start.failure)
    == [:false_flame, :cut_short, none]
}

test "an earlier version's memory is urgent only if it's locked out for a possible leak" {
  // The inlet leaked in both, and the second was then reset.
  (hex, is_urgent) = each(
    (
      "82c26d7cb4c1858ec079d6825ed1d8f40168886a2f6a313e37f65aa65dd798cc"
        + "b858cb00c079d612e001e006e0e0e0e0e0e0e0e0f67c4c7a",
      true,
    ),
    (
      "82c26d7cb4c1971700825ed1d8f40168886a2f6a313e37f65aa65dd798ccb858"
        + "cb00c079d612e001e006e0e0e0e0e0e0e0e030b99248",
      false,
    ),
  )
  var memory = decode(codec.from_hex(hex) else panic("it's hex"))
  expect memory.is_locked() == is_urgent and memory.is_urgent() == is_urgent
  memory.reset()
  expect decode(encode(memory)).is_urgent() == is_urgent
}

test "a memory from before visits were recorded opens with none" {
  // The inlet leaked, and it was then reset.
  hex = "83c26d38a67cb4c197170001825ed1d8f40168886a2f6a313e37f65aa65dd798"
    + "ccb858cb00c079d612e001e006e0e0e0e0e0e0e0e078177ae7"
  memory = decode(codec.from_hex(hex) else panic("it's hex"))
  expect memory.latch == :open(0) and memory.is_urgent()
  expect memory.visits.newest_first().is_empty()
}

test "an earlier version's urgent memory takes its cause from its newest urgent start" {
  // The inlet leaked, and then the outlet. After a reset, the fan failed a start and was mended.
  hex = "84ee00c26d38a67cb481d8f46c846c4a088108b437bcc08552c0f82f0000e0e0"
    + "e0e0e0e0e0e0e0e0e0c197170101825ed1d8f40368886a2f6a313e37f65aa65d"
    + "d798ccb858cb00c079d612e001e006e0886a2f6a313e37f65aa65dd798ccb858"
    + "cb00c03c2d12e0010506e0886a2f6a313e37f65aa65dd798ccb858cb00c06d53"
    + "e0e000e0e0e0e0e0e0e0e0efe4d8ce"
  var memory = decode(codec.from_hex(hex) else panic("it's hex"))
  ending = " (possible leak: outlet_valve, gas_switch)\n"
  expect memory.latch == :open(1) and line_for(memory) == "flat: URGENT, try a start{ending}"

  for _ in 0..8 { memory.record_failure(Start {}, :no_air, 5) }
  expect line_for(decode(encode(memory))) == "flat: URGENT, check air_switch{ending}"
}

test "a memory that an earlier version cleared while it was urgent stays so, with no cause" {
  hex = "84ee00c26d38a67cb481d8f46ce0e0e0e0e0e0e0e0e0e0e0e0c197170101825e"
    + "d1d8f40068e0e0e0e0e0e0e0e09c9dfb84"
  var memory = decode(codec.from_hex(hex) else panic("it's hex"))
  expect line_for(memory) == "flat: URGENT\n"

  memory.record_failure(Start {}, :no_air, 1)
  memory.reset()
  expect line_for(decode(encode(memory))) == "flat: URGENT, check air_switch\n"
}

test "an earlier version's memory that has heated since its leak isn't urgent" {
  hex = "84ee00c26d38a67cb481d8f46c846c4a088108b437bcc08552c0f82f0101e0e0"
    + "e0e0e0e0e0e0e0e0e0c197170100825ed1d8f40468886a2f6a313e37f65aa65d"
    + "d798ccb858cb00c079d612e001e006e0886a2f6a313e37f65aa65dd798ccb858"
    + "cb00c03c2d12e0010506e0886a2f6a313e37f65aa65dd798ccb858cb00c06d53"
    + "e0e000e0e0e0886a2f6a313e37f65aa65dd798ccb858cb00e012040005061830"
    + "e0e0e0e0a6bc4eb5"
  memory = decode(codec.from_hex(hex) else panic("it's hex"))
  expect memory.starts.newest_first().size == 4 and memory.leak() is none
}
