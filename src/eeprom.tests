// For the tests of other modules, which need a memory but no disk.
pub shared type FakeEeprom { pub memory: Memory = Memory.new(), pub is_broken: Bool = false }

pub FakeEeprom is Eeprom {
  fn load(self) -> Memory { @memory }

  fn store(edit self, memory: Memory) -> Eeprom.store {
    if @is_broken { return :failed("worn out") }
    @memory = memory
    :done
  }
}
