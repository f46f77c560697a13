// A controller wired straight to the simulated boiler, with no ports, for proofs about the pair.
//
// The bench claims that each tick of a script does just this.
import ./controller { Controller, Event }
import ./memory { Memory }
import ./plant { Plant }
import ./sequence { Settings }

pub data Rig { controller: Controller, plant: Plant }

pub spec fn Rig.is_wired(self) -> Bool { @plant.outputs == @controller.outputs() }

pub fn Rig.power_up(settings: Settings, memory: Memory, take plant: Plant) -> Rig {
  controller = Controller.power_up(settings, memory)
  plant.outputs = controller.outputs()
  Rig { controller, plant }
}

pub fn Rig.with_controls(take self, demand: Bool, reset_button: Bool) -> Rig {
  @plant.demand = demand
  @plant.reset_button = reset_button
  self
}

pub fn Rig.after_tick(self) -> (Rig, Event?) {
  var plant = copy @plant
  plant.advance()
  (controller, event) = @controller.after_tick(plant.inputs())
  plant.outputs = controller.outputs()
  (Rig { controller, plant }, event)
}
