// The repairs desk's changes to a boiler's stored history, made while no controller is running.
import ./diagnosis { Part }
import ./eeprom { Eeprom, store_or_fail }
import ./visits { Outcome }

// Changes a part's record. With no outcome, it forgets the record.
pub fn record_visit(part: Part, outcome: Outcome?) {
  // It stores nothing but the memory that was there, with its records changed.
  claim before Eeprom.store(stored) {
    last Eeprom.load() returned loaded and stored.without_visits() == loaded.without_visits()
  }

  claim succeeds == (last Eeprom.store(_) returned :done)

  var memory = Eeprom.load()
  memory.record_visit(part, outcome)
  store_or_fail(memory)
}

// A boiler was cleared, or else this is why it was left as it was.
pub type Clearing = cleared | locked_out | urgent

// Forgets the starts and the visits.
pub fn clear_history() -> Clearing {
  // Even if it fails, it ends no lockout, gives no attempt back and hides no possible leak.
  claim before Eeprom.store(stored) {
    last Eeprom.load() returned loaded
      and stored.latch == loaded.latch
      and stored.is_urgent() == loaded.is_urgent()
  }

  // It refuses just the boilers that are locked out or urgent, and stores nothing for those.
  claim last Eeprom.load() returned loaded
    and if loaded.is_locked() or loaded.is_urgent() {
      succeeds
        and result == (if loaded.is_locked() { :locked_out } else { :urgent })
        and Eeprom.store never called
    } else {
      fails or result == :cleared
    }

  // It fails only if a store does, and otherwise leaves nothing of any start or visit.
  claim fails == (Eeprom.store called and not (Eeprom.store.calls[0].result is :done))
  claim if succeeds and result == :cleared {
    last Eeprom.store(stored) returned :done and stored.has_no_history()
  }

  uncleared = Eeprom.load()
  if uncleared.is_locked() { return :locked_out }
  if uncleared.is_urgent() { return :urgent }
  var memory = copy uncleared
  memory.clear_history()
  store_or_fail(memory) catch error {
    // A store can fail after it has replaced the memory, so the history is put back if it can be.
    _ = Eeprom.store(uncleared)
    fail error
  }

  :cleared
}
