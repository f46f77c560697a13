// A controller wired straight to the simulated boiler, with no ports, for proofs about the pair.
//
// The bench claims that each tick of a script does just this.
import ./controller { Controller, Event }
import ./plant { Plant }

pub data Rig { controller: Controller, plant: Plant }

pub spec fn Rig.is_wired(self) -> Bool { @plant.outputs == @controller.outputs() }

pub fn Rig.after_tick(self) -> (Rig, Event?) {
  var plant = copy @plant
  plant.advance()
  (controller, event) = @controller.after_tick(plant.inputs())
  plant.outputs = controller.outputs()
  (Rig { controller, plant }, event)
}
