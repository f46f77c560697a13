// Connects the controller to the board and to the memory that outlasts a power cut.
import ./board { Board, Outputs }
import ./controller { Controller, Event }
import ./eeprom { Eeprom, store_or_fail }
import ./memory { Memory }
import ./sequence { Settings }

pub fn power_up(settings: Settings) -> Controller {
  claim last Eeprom.load() returned loaded and result == Controller.power_up(settings, loaded)
  claim last Board.drive(driven) returned _ and driven == Outputs { fan: true }
  claim Board.drive.calls.size == 1
  claim never uses Board.next_tick
  claim never uses Eeprom.store

  controller = Controller.power_up(settings, Eeprom.load())
  Board.drive(controller.outputs())
  controller
}

spec fn has_fewer_attempts(now: Memory, earlier: Memory) -> Bool {
  :open(failed) = now.latch else return true
  earlier.latch is :open(failed_earlier) and failed_earlier < failed
}

// Runs one tick. If the memory can't be stored, it switches everything off and fails.
pub fn tick(edit controller: Controller) -> Event? {
  spec earlier = old controller

  // One tick passes, and the controller takes its readings once, just as the board gave them.
  claim Board.next_tick.calls.size == 1
  claim if succeeds {
    last Board.next_tick() returned inputs and (controller, result) == earlier.after_tick(inputs)
  }

  // Nothing else is driven or stored, even for a moment.
  claim before Board.drive(driven) {
    last Board.next_tick() returned inputs
      and (driven == earlier.after_tick(inputs).0.outputs() or driven == Outputs {})
  }

  claim before Eeprom.store(stored) {
    last Board.next_tick() returned inputs and stored == earlier.after_tick(inputs).0.saved()
  }

  // It fails only if the memory wasn't stored, and then it's as if the power had been cut.
  claim fails == (Eeprom.store called and not (last Eeprom.store(_) returned :done))
  claim if fails {
    last Board.next_tick() returned inputs
      and controller == Controller.power_up(earlier.settings, earlier.after_tick(inputs).0.saved())
  }

  // The board is left with the controller's outputs, or with everything off after a failure.
  claim last Board.drive(driven) returned _
    and driven == if succeeds { controller.outputs() } else { Outputs {} }

  // Any change to the memory is stored.
  claim if succeeds and controller.saved() != earlier.saved() {
    last Eeprom.store(stored) returned :done and stored == controller.saved()
  }

  // An attempt is on record before its spark begins.
  claim before Board.drive(driven) {
    if driven.igniter and not earlier.outputs().igniter {
      last Eeprom.store(stored) returned :done and has_fewer_attempts(stored, earlier.memory)
    }
  }

  // Shutting a valve never waits for the memory.
  claim before Eeprom.store(_) {
    if earlier.outputs().inlet or earlier.outputs().outlet { Board.drive called }
  }

  event = controller.tick(Board.next_tick())
  if event == :entered(:spark) {
    store_or_switch_off(edit controller)
    Board.drive(controller.outputs())
  } else {
    Board.drive(controller.outputs())
    if event is not none { store_or_switch_off(edit controller) }
  }

  event
}

fn store_or_switch_off(edit controller: Controller) {
  store_or_fail(controller.saved()) catch error {
    // Starting over means that no later tick can go on with an attempt that isn't on record.
    Board.drive(Outputs {})
    controller = Controller.power_up(controller.settings, controller.saved())
    fail error
  }
}
