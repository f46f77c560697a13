const fan_only = Outputs { fan: true }
const lighting = Outputs { fan: true, igniter: true, inlet: true, outlet: true }

fn Plant.hold(edit self, outputs: Outputs, ticks: Int) {
  @outputs = outputs
  for _ in 0..ticks { @advance() }
}

fn plant_with(fault: Fault, degree: Percent = 100) -> Plant {
  var plant = Plant.new()
  plant.set_fault(fault, degree)
  plant
}

test "the air sensors follow the fan, and are at rest within three seconds" {
  var plant = Plant.new()
  plant.hold(fan_only, 20)
  expect plant.inputs() == Inputs { fan_at_speed: true }
  plant.hold(fan_only, 100)
  expect plant.inputs() == Inputs { fan_at_speed: true, air_switch: true }
  plant.hold(Outputs {}, 30)
  expect plant == Plant.new()
}

test "gas stays between sound valves, and gets past a leaking one" {
  var plant = Plant.new()
  plant.hold(Outputs { inlet: true }, 30)
  plant.hold(Outputs {}, 1000)
  expect plant.inputs().gas_switch
  plant.set_fault(:outlet_leak, 100)
  plant.hold(Outputs {}, 40)
  expect not plant.inputs().gas_switch

  plant = plant_with(:inlet_leak)
  plant.hold(Outputs {}, 40)
  expect plant.inputs().gas_switch
}

test "the burner needs both valves and a spark, and goes out when a valve shuts" {
  var plant = Plant.new()
  plant.hold(Outputs { ..lighting, igniter: false }, 50)
  expect not plant.is_alight()
  plant.hold(lighting, 4)
  expect plant.inputs().rod == Rod { forward: 50, reverse: 2 }
  plant.hold(each(Outputs { inlet: true }, Outputs { outlet: true }), 20)
  expect not plant.is_alight()
}

test "damp conducts both ways, with a flame or without" {
  var plant = plant_with(:rod_damp, 30)
  expect plant.inputs().rod == Rod { forward: 30, reverse: 30 }
  plant.hold(lighting, 30)
  expect plant.inputs().rod == Rod { forward: 80, reverse: 32 }
}

test "no mix of faults and outputs takes a level out of range" (
  steps: List<(Fault, Percent, Outputs, u8)>,
) {
  var plant = Plant.new()
  for (fault, degree, outputs, ticks) in steps {
    plant.set_fault(fault, degree)
    plant.hold(outputs, ticks)
    rod = plant.inputs().rod
    expect rod.forward >= rod.reverse
  }
}
