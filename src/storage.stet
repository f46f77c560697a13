// Keeps a boiler's memory in a file, in a folder of its own, in place of an EEPROM.
import bytes
import crc
import file_changes { PendingFile }
import io
import system { OpenFile }
import ./eeprom { Eeprom, NotStored }
import ./memory { Memory }

const file_name = "memory"
const folder_itself = ""  // To an io.Folder, the empty name is the folder, and not a file in it.
const checksum_size = 4

fn encode(memory: Memory) -> List<u8> {
  claim decode(result) == memory

  var contents = bytes.encode(memory)
  contents.put_le32(crc.crc32(0, contents))
  contents
}

// Damage could hide a lockout, so a memory that can't be trusted is one.
fn decode(contents: [u8]) -> Memory {
  claim if result.latch is :open(_) {
    contents.size >= 4
      and contents.le32(contents.size - 4) == crc.crc32(0, contents[..contents.size - 4])
  }

  size = Size.of(contents.size - checksum_size) else return Memory.damaged()
  if contents.le32(size) != crc.crc32(0, contents[..size]) { return Memory.damaged() }
  bytes.try_decode<Memory>(contents[..size]) else Memory.damaged()
}

// A Folder refuses a link, even a broken one, and anything else that isn't an ordinary file.
fn read_file(folder: io.Folder) -> List<u8>? {
  // A file that's there but can't be read is never taken for a missing one.
  claim if succeeds {
    (last io.Folder.read(_, _, _) returned contents and result == contents)
      or (io.Folder.read failed io.Error { reason: :missing, .. } and result is none)
  }

  folder.read(file_name) catch io.Error { reason: :missing, .. } { none }
}

// A folder that has no file yet is a new boiler.
fn memory_in(file: List<u8>?) -> Memory {
  claim if file is some(contents) { result == decode(contents) } else { result.latch == :open(0) }

  if file is some(contents) { decode(contents) } else { Memory.new() }
}

// The slash makes a message name a folder as one, as in `"flat/"`. It isn't needed to open it, and
// it's why a path that ends in `/.` is refused.
fn with_slash(path: Path) -> Path { "{path}/" }

// An open folder and its lock stay with the same files, even if another folder takes their name.
fn is_still_at(folder: io.Folder, path: Path) -> Bool {
  io.stat(path) is some(named) and folder.stat() is some(opened) and named.is_same_file(opened)
}

// Reads the memory, once no other command is running this boiler. If the folder is replaced
// meanwhile, it reads the new one, since reading does no harm and that one may be locked out.
pub fn read(path: Path) -> Memory {
  loop {
    // `io.lock` would need the right to write there, which `desk` doesn't have.
    folder = io.Folder.open_to_read(with_slash(path))
    _lock = folder.lock(shared: true)
    file = read_file(folder)
    if is_still_at(folder, path) { return memory_in(file) }
  }
}

// What the file holds, unless something else has changed it.
type ExpectedFile {
  known: List<u8>?,  // As it was last read or saved. It's none if there was no file.

  // The saves since then that failed, but may have replaced the file first.
  saves_in_doubt: List<List<u8>> = [],
}

fn ExpectedFile.allows(self, file: List<u8>?) -> Bool {
  claim result == (file == @known or @saves_in_doubt.any(save => file == save))

  file == @known or (file is some(contents) and @saves_in_doubt.has(contents))
}

// The sole right to run a boiler. Two commands at once could each spend the same attempts.
pub type Storage {
  path: Path,
  folder: io.Folder,
  _lock: io.Lock,
  pub readonly memory: Memory,
  expected: ExpectedFile,
}

// Unlike `read`, it fails if the folder is replaced while it waits. A reset or a run that was meant
// for one boiler mustn't be given to another.
pub fn Storage.open(path: Path) -> Storage {
  // The memory is read under the lock, so no other command can change it meanwhile.
  claim before read_file(_) { io.Folder.lock returned _ }
  claim if succeeds {
    last read_file(_) returned file
      and result.memory == memory_in(file)
      and result.expected == ExpectedFile { known: file }
  }

  folder = io.Folder.open_to_edit(with_slash(path))
  lock = folder.lock()

  // An earlier command may have been stopped between renaming the file and syncing the folder.
  folder.sync()
  file = read_file(folder)
  if not is_still_at(folder, path) {
    fail NotStored { reason: "{folder.error(folder_itself, :changed)}" }
  }

  Storage {
    path,
    folder,
    _lock: lock,
    memory: memory_in(file),
    expected: ExpectedFile { known: file },
  }
}

// Saves as `io.save` does, unless something that ignores the lock has replaced the folder or
// changed the file. That's checked after the slow sync, so that the rename follows at once.
fn Storage.save(edit self, contents: [u8]) {
  // The file is only replaced once it has been read again, and found as this command left it.
  claim before PendingFile.commit_unsynced(_) {
    last is_still_at(_, _) returned true
      and last read_file(_) returned found
      and (old @expected).allows(found)
  }

  // The contents are durable before the rename, and the rename is before this succeeds.
  claim before OpenFile.sync(_) {
    last OpenFile.write_at(_, 0, written) returned _ and written == contents
  }

  claim before PendingFile.commit_unsynced(_) { OpenFile.sync returned _ }
  claim before io.Folder.sync(_, _) { PendingFile.commit_unsynced returned _ }
  claim if succeeds {
    io.Folder.sync returned _ and @expected == ExpectedFile { known: contents }
  }

  options = file_changes.SaveOptions { mode: 0o666 }
  file_changes.with_uncommitted_file_in(@folder, file_name, options, pending => {
    {
      pending.file.write_at(0, contents)
      pending.file.sync()
    } catch reason {
      fail @folder.error(file_name, reason)
    }

    if not is_still_at(@folder, @path) { fail @folder.error(folder_itself, :changed) }
    if not @expected.allows(read_file(@folder)) { fail @folder.error(file_name, :changed) }
    @expected.saves_in_doubt.push(copy contents)
    pending.commit_unsynced()
  })

  @folder.sync()
  @expected = ExpectedFile { known: copy contents }
}

pub Storage is Eeprom {
  fn load(self) -> Memory {
    claim result == @memory

    @memory
  }

  fn store(edit self, memory: Memory) -> Eeprom.store {
    // It's done only if the memory is already there, or has been saved in a form that reads back.
    claim @memory == if result == :done { memory } else { old @memory }
    claim if result == :done and memory != old @memory { Storage.save returned _ }
    claim before Storage.save(_, contents) { decode(contents) == memory }

    if memory == @memory and @expected.saves_in_doubt.is_empty() { return :done }
    @save(encode(memory)) catch e { return :failed("{e}") }
    @memory = memory
    :done
  }
}
