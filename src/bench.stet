// Plays a script: the driver runs the simulated boiler, and what happens is logged.
import ./board { Board, Outputs }
import ./controller { Controller, Event }
import ./driver
import ./log
import ./plant { Plant }
import ./rig { Rig }
import ./script { Step }
import ./sequence { Settings }

type Bench {
  settings: Settings,
  plant: Plant = Plant.new(),
  controller: Controller? = none,  // There's none while the power is off.
  now: Size = 0,
}

// The controller has the run's options, and the boiler has its outputs, or none without power.
spec fn Bench.is_wired(self) -> Bool {
  controller = @controller else return @plant.outputs == Outputs {}
  controller.settings == @settings and @plant.outputs == controller.outputs()
}

// The power comes on at the start and is cut at the end. `note` gets each line and its time.
pub fn play<E>(steps: [Step], settings: Settings, note: fn(Size, Str) fails E) {
  var bench = Bench { settings }
  bench.power_on(note)
  for step in steps {
    // No step changes the options, or leaves the boiler with outputs that nobody is driving.
    invariant bench.is_wired() and bench.settings == settings

    if step is not :wait(_) { note(bench.now, "> {log.step_text(step)}") }
    match step {
      :wait(ticks) => bench.wait(ticks, note)
      :demand(is_on) => bench.plant.demand = is_on
      :button(is_down) => bench.plant.reset_button = is_down
      :fault(fault, degree) => bench.plant.set_fault(fault, degree)
      :power(true) => bench.power_on(note)
      :power(false) => bench.power_off()
    }
  }
}

fn Bench.power_on<E>(edit self, note: fn(Size, Str) fails E) {
  proved require @is_wired()
  claim @is_wired() or fails

  if @controller is not none { return }
  controller = with Board = edit @plant { driver.power_up(@settings) }
  note(@now, log.power_up_text(controller.memory))
  @controller = controller
}

// The controller gets no warning, and the valves spring shut.
fn Bench.power_off(edit self) {
  claim @controller is none and @plant.outputs == Outputs {}

  @controller = none
  @plant.outputs = Outputs {}
}

fn Bench.wait<E>(edit self, ticks: Size, note: fn(Size, Str) fails E) {
  proved require @is_wired()
  claim @is_wired() or fails

  began = @now
  @now += ticks
  if edit @controller is some(controller) {
    for tick in 1..=ticks {
      if run_tick(edit controller, edit @plant) is some(event) {
        note(began + tick, log.event_text(event, controller))
      }
    }
  } else {
    for _ in 0..ticks { @plant.advance() }
  }
}

// Ties the program to the proofs about the simulated boiler, which are about a Rig.
fn run_tick(edit controller: Controller, edit plant: Plant) -> Event? {
  spec earlier = Rig { controller: old controller, plant: old plant }
  proved require Rig { controller, plant }.is_wired()
  claim if succeeds { (Rig { controller, plant }, result) == earlier.after_tick() }

  with Board = edit plant { driver.tick(edit controller) }
}
