import ../rules/bench { at, cables, device, one_arc_port, watch }
import ../rules/formats { only }
import ./planner
import ./rooms { random_room }

fn is_true(plan: Plan, demand: Demand, obstacle: Obstacle) -> Bool {
  match obstacle {
    :unknown(carrier) => plan.setup.answer(carrier, demand.format) == :unknown
    :lacking(carrier) => plan.setup.answer(carrier, demand.format) == :no
    :taken(socket, peer) => plan.links.any(link => link.touches(socket) and link.touches(peer))
    :on_other_input(socket) => plan.input_setting(demand.activity, socket.device) == socket
    else => true
  }
}

fn find_and_check(plan: Plan, demand: Demand) -> List<Obstacle> {
  found = find(plan, demand)
  expect found.all(obstacle => is_true(plan, demand, obstacle))
  found
}

// What's in the way of the last demand.
fn obstacles(setup: Setup) -> List<Obstacle> {
  find_and_check(planner.propose(setup).plan, setup.demands().last() else panic("no demands"))
}

fn direct() -> Setup {
  Setup {
    devices: [device(0, :console, outputs: [:hdmi]), device(1, :television, inputs: [:hdmi])],
    cables: cables([:hdmi]),
    activities: [watch(0, 0, screens: [1])],
  }
}

test "a blank is told apart from a no" {
  var setup = direct()
  setup.cables[0].carries.set(:uhd, :unknown)
  setup.devices[1].ports[0].carries.set(:uhd, :no)
  expect obstacles(setup) == [:unknown(:cable(0)), :lacking(:port(at(1, 0)))]
}

test "a screen that can't show the format is the whole story" {
  var setup = Setup { ..direct(), cables: [] }
  setup.devices[1].plays = only([:hd])
  expect obstacles(setup) == [:lacking(:destination(1))]
}

test "a weak cable is named only if it's pinned" {
  var setup = direct()
  setup.cables[0].carries = only([:hd])
  expect obstacles(setup) == [:no_cable(:hdmi, 0, 1)]
  setup.cables[0].input_pin = at(1, 0)
  expect obstacles(setup) == [:lacking(:cable(0))]
}

test "a port that another activity needs is named, with who has it" {
  var setup = Setup { ..direct(), cables: cables([:hdmi, :hdmi]) }
  setup.devices.push(device(2, :tuner, outputs: [:hdmi]))
  setup.activities.push(watch(1, 2, screens: [1]))
  expect obstacles(setup) == [:taken(at(1, 0), at(0, 0))]
}

test "a device may be out of reach, or have no matching port" {
  var far = direct(), odd = direct()
  far.devices[1].is_out_of_reach = true
  odd.devices[1].ports[0].connector = :component
  expect obstacles(far) == [:out_of_reach(1)]
  expect obstacles(odd) == [:no_path]
}

test "a device can't take the sound from one input while it shows another" {
  var setup = Setup {
    devices: [
      device(0, :console, outputs: [:hdmi, :optical]),
      device(1, :television, inputs: [:hdmi, :optical]),
    ],
    cables: cables([:hdmi, :optical]),
    activities: [watch(0, 0, screens: [1], speakers: [1])],
  }

  setup.devices[0].ports[0].carries = only([:uhd])
  expect obstacles(setup) == [:on_other_input(at(1, 0))]
}

test "two ports can't be joined while each has its own pinned cable" {
  var setup = Setup { ..direct(), cables: cables([:hdmi, :hdmi, :hdmi]) }
  setup.cables[0].output_pin = at(0, 0)
  setup.cables[1].input_pin = at(1, 0)
  expect obstacles(setup) == [:pinned_apart(at(0, 0), at(1, 0))]
}

test "a port can't take the sound in by one cable and send it back by another" {
  var setup = one_arc_port()
  setup.cables[0].input_pin = each(none, some(at(1, 0)))
  setup.cables[1].output_pin = each(none, some(at(2, 0)))
  expect obstacles(setup) == [:needed_twice(at(1, 0), 0, 2)]
}

test "an ARC port isn't blamed if the sound could come in by another" {
  var setup = one_arc_port([:hdmi, :hdmi])
  setup.devices[1].ports[1].carries.set(:stereo, :unknown)
  expect obstacles(setup) == [:unknown(:port(at(1, 1)))]
}

test "a device on the way is called out of reach once, and not for each of its ports" {
  var setup = one_arc_port([:hdmi, :hdmi])
  setup.devices[1].is_out_of_reach = true
  expect obstacles(setup) == [:out_of_reach(1)]
}

test "a demand has an obstacle exactly when it's unmet, and each one is true" (seed: u32) {
  plan = planner.propose(random_room(seed)).plan
  for demand in plan.setup.demands() {
    expect find_and_check(plan, demand).is_empty() == plan.meets(demand)
  }
}
