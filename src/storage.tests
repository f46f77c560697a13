import system { FakeDisk }
import ./starts { Start }

fn locked_memory() -> Memory {
  var memory = Memory.new()
  memory.record_success(Start { fan_ticks: 18, air_ticks: 6, flame: 48 })
  memory.record_failure(Start { fan_ticks: 18 }, :inlet_leak, 3)
  memory
}

test "any memory reads back as it was written" (memory: Memory) {
  expect decode(encode(memory)) == memory
}

test "a flipped bit or a lost tail reads as damage, which is a lockout" {
  contents = encode(locked_memory())
  for at in 0..contents.size {
    expect decode(contents[..at]) == Memory.damaged()
    for bit in 0..8 {
      var changed = copy contents
      changed[at] ^= u8(1 << bit)
      expect decode(changed) == Memory.damaged()
    }
  }

  expect Memory.damaged().is_locked()
}

test "a stored lockout outlasts a power cut" with Fs, Disk, FileInfo, FileControl = FakeDisk.new() {
  io.make_folders("flat")
  expect read("flat") == Memory.new()
  with Eeprom = Storage.open("flat") { expect Eeprom.store(locked_memory()) == :done }
  Disk.restart(each(0..10))
  expect read("flat") == locked_memory()
}
