// Keeps a boiler's memory in a file, in a folder of its own, in place of an EEPROM.
import bytes
import crc
import io
import ./driver { Eeprom }
import ./memory { Memory }

const checksum_size = 4

fn encode(memory: Memory) -> List<u8> {
  claim decode(result) == memory

  var contents = bytes.encode(memory)
  contents.put_le32(crc.crc32(0, contents))
  contents
}

// Damage could hide a lockout, so a memory that can't be trusted is one.
fn decode(contents: [u8]) -> Memory {
  claim if result.latch is :open(_) {
    contents.size >= 4
      and contents.le32(contents.size - 4) == crc.crc32(0, contents[..contents.size - 4])
  }

  size = Size.of(contents.size - checksum_size) else return Memory.damaged()
  if contents.le32(size) != crc.crc32(0, contents[..size]) { return Memory.damaged() }
  bytes.try_decode<Memory>(contents[..size]) else Memory.damaged()
}

// A folder that has no file yet is a new boiler. A Folder refuses a link, even a broken one, and
// anything else that isn't an ordinary file.
fn read_file(folder: Path) -> Memory {
  // A file that's there but can't be read is never taken for a new boiler.
  claim if succeeds {
    (last io.Folder.read(_, _, _) returned contents and result == decode(contents))
      or (io.Folder.read failed io.Error { reason: :missing, .. } and result.latch == :open(0))
  }

  opened = io.Folder.open_to_read("{folder}/")
  contents = opened.read("memory") catch io.Error { reason: :missing, .. } { return Memory.new() }
  decode(contents)
}

// Reads the memory, once no other command is running this boiler.
pub fn read(folder: Path) -> Memory {
  // `io.lock` would need the right to write there, which `desk` doesn't have.
  _lock = io.Folder.open_to_read("{folder}/").lock(shared: true)
  read_file(folder)
}

// The sole right to run a boiler. Two commands at once could each spend the same attempts.
pub type Storage {
  folder: Path,
  _lock: io.Lock,
  pub readonly memory: Memory,
  is_in_doubt: Bool = false,  // The last save failed, but may have replaced the file.
}

pub fn Storage.open(folder: Path) -> Storage {
  // The memory is read under the lock, so no other command can change it meanwhile.
  claim before read_file(_) { io.lock returned _ }
  claim if succeeds {
    last read_file(folder) returned memory and result.memory == memory
  }

  lock = io.lock("{folder}/")

  // An earlier command may have been stopped between renaming the file and syncing the folder.
  io.sync(folder)
  Storage { folder, _lock: lock, memory: read_file(folder) }
}

pub Storage is Eeprom {
  fn load(self) -> Memory {
    claim result == @memory

    @memory
  }

  fn store(edit self, memory: Memory) -> Eeprom.store {
    // It's done only if the memory is already there, or has been saved in a form that reads back.
    claim @memory == if result == :done { memory } else { old @memory }
    claim if result == :done and memory != old @memory { io.save returned _ }
    claim before io.save(_, contents, durable) { decode(contents) == memory and durable }

    if memory == @memory and not @is_in_doubt { return :done }
    @is_in_doubt = true
    io.save("{@folder}/memory", encode(memory)) catch e { return :failed("{e}") }
    @is_in_doubt = false
    @memory = memory
    :done
  }
}
