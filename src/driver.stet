// Connects the controller to the board and to the memory that outlasts a power cut.
import ./board { Board, Outputs }
import ./controller { Controller, Event }
import ./diagnosis { Part }
import ./memory { Memory }
import ./sequence { Settings }
import ./visits { Outcome }

pub port Eeprom {
  load() readonly -> Memory

  // After `done`, `load` returns this memory, even after a power cut.
  store(memory: Memory) keeps within forever -> done | failed(Text)
}

pub data NotStored { reason: Text }

pub fn power_up(settings: Settings) -> Controller {
  claim last Eeprom.load() returned loaded and result == Controller.power_up(settings, loaded)
  claim last Board.drive(driven) returned _ and driven == Outputs { fan: true }
  claim Board.drive.calls.size == 1
  claim never uses Board.next_tick
  claim never uses Eeprom.store

  controller = Controller.power_up(settings, Eeprom.load())
  Board.drive(controller.outputs())
  controller
}

spec fn has_fewer_attempts(now: Memory, earlier: Memory) -> Bool {
  :open(failed) = now.latch else return true
  earlier.latch is :open(failed_earlier) and failed_earlier < failed
}

// Runs one tick. If the memory can't be stored, it switches everything off and fails.
pub fn tick(edit controller: Controller) -> Event? {
  spec earlier = old controller

  // One tick passes, and the controller takes its readings once, just as the board gave them.
  claim Board.next_tick.calls.size == 1
  claim if succeeds {
    last Board.next_tick() returned inputs and (controller, result) == earlier.after_tick(inputs)
  }

  // Nothing else is driven or stored, even for a moment.
  claim before Board.drive(driven) {
    last Board.next_tick() returned inputs
      and (driven == earlier.after_tick(inputs).0.outputs() or driven == Outputs {})
  }

  claim before Eeprom.store(stored) {
    last Board.next_tick() returned inputs and stored == earlier.after_tick(inputs).0.saved()
  }

  // It fails only if the memory wasn't stored, and then it's as if the power had been cut.
  claim fails == (Eeprom.store called and not (last Eeprom.store(_) returned :done))
  claim if fails {
    last Board.next_tick() returned inputs
      and controller == Controller.power_up(earlier.settings, earlier.after_tick(inputs).0.saved())
  }

  // The board is left with the controller's outputs, or with everything off after a failure.
  claim last Board.drive(driven) returned _
    and driven == if succeeds { controller.outputs() } else { Outputs {} }

  // Any change to the memory is stored.
  claim if succeeds and controller.saved() != earlier.saved() {
    last Eeprom.store(stored) returned :done and stored == controller.saved()
  }

  // An attempt is on record before its spark begins.
  claim before Board.drive(driven) {
    if driven.igniter and not earlier.outputs().igniter {
      last Eeprom.store(stored) returned :done and has_fewer_attempts(stored, earlier.memory)
    }
  }

  // Shutting a valve never waits for the memory.
  claim before Eeprom.store(_) {
    if earlier.outputs().inlet or earlier.outputs().outlet { Board.drive called }
  }

  event = controller.tick(Board.next_tick())
  if event == :entered(:spark) {
    store(edit controller)
    Board.drive(controller.outputs())
  } else {
    Board.drive(controller.outputs())
    if event is not none { store(edit controller) }
  }

  event
}

fn store(edit controller: Controller) {
  reason = failure_reason(Eeprom.store(controller.saved())) else return

  // Starting over means that no later tick can go on with an attempt that isn't on record.
  Board.drive(Outputs {})
  controller = Controller.power_up(controller.settings, controller.saved())
  fail NotStored { reason }
}

// Changes a part's record while no controller is running. With no outcome, it forgets the record.
pub fn record_visit(part: Part, outcome: Outcome?) {
  // It stores nothing but the memory that was there, with its records changed.
  claim before Eeprom.store(stored) {
    last Eeprom.load() returned loaded and stored.without_visits() == loaded.without_visits()
  }

  claim succeeds == (last Eeprom.store(_) returned :done)

  var memory = Eeprom.load()
  memory.record_visit(part, outcome)
  store_or_fail(memory)
}

// Forgets the starts and the visits while no controller is running. It returns false, and changes
// nothing, if the boiler is locked out or urgent.
pub fn clear_history() -> Bool {
  // Even if it fails, it ends no lockout, gives no attempt back and hides no possible leak.
  claim before Eeprom.store(stored) {
    last Eeprom.load() returned loaded
      and stored.latch == loaded.latch
      and stored.is_urgent() == loaded.is_urgent()
  }

  // It refuses just the boilers that are locked out or urgent, and stores nothing for those.
  claim last Eeprom.load() returned loaded
    and if loaded.is_locked() or loaded.is_urgent() {
      succeeds and not result and Eeprom.store never called
    } else {
      fails or result
    }

  // It fails only if a store does, and otherwise leaves nothing of any start or visit.
  claim fails == (Eeprom.store called and not (Eeprom.store.calls[0].result is :done))
  claim if succeeds and result {
    last Eeprom.store(stored) returned :done and stored.has_no_history()
  }

  uncleared = Eeprom.load()
  if uncleared.is_locked() or uncleared.is_urgent() { return false }
  var memory = copy uncleared
  memory.clear_history()
  store_or_fail(memory) catch error {
    // A store can fail after it has replaced the memory, so the history is put back if it can be.
    _ = Eeprom.store(uncleared)
    fail error
  }

  true
}

fn store_or_fail(memory: Memory) {
  if failure_reason(Eeprom.store(memory)) is some(reason) { fail NotStored { reason } }
}

fn failure_reason(answer: Eeprom.store) -> Text? {
  match answer {
    :done => none
    :failed(reason) => reason
    :timed_out | :canceled | :malformed => "it didn't answer"
  }
}
