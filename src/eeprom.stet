// Where a boiler's memory is kept through a power cut.
import ./memory { Memory }

pub port Eeprom {
  load() readonly -> Memory

  // After `done`, `load` returns this memory, even after a power cut.
  store(memory: Memory) keeps within forever -> done | failed(Text)
}

pub data NotStored { reason: Text }

pub fn store_or_fail(memory: Memory) {
  match Eeprom.store(memory) {
    :done => {}
    :failed(reason) => fail NotStored { reason }
    :timed_out | :canceled | :malformed => fail NotStored { reason: "it didn't answer" }
  }
}
