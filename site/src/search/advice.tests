import ../rules/bench { at, cables, device, watch }
import ./big_room { big_room }
import ./rooms { random_room }

fn parts(setup: Setup) -> List<Part> {
  advise(planner.propose(setup).plan).map(advice => advice.part)
}

fn direct() -> Setup {
  Setup {
    devices: [device(0, :console, outputs: [:hdmi]), device(1, :television, inputs: [:hdmi])],
    cables: cables([:hdmi]),
    activities: [watch(0, 0, screens: [1])],
  }
}

test "nothing is suggested when all is well, or when nothing could help" {
  var hopeless = direct()
  hopeless.devices[1].plays.set(:uhd, :unknown)
  expect parts(direct()).is_empty() and parts(hopeless).is_empty()
}

test "a gadget isn't sold for the sake of its leads" {
  expect parts(Setup { ..direct(), cables: [] }) == [:cable(:hdmi)]
}

test "a device that's out of reach needs a long cable" {
  var setup = direct()
  setup.devices[1].is_out_of_reach = true
  expect parts(setup) == [:long_cable(:hdmi, at(1, 0))]
}

test "two screens need a splitter, and spare cables count toward its leads" {
  var setup = Setup { ..direct(), cables: cables([:hdmi, :hdmi]) }
  setup.devices.push(device(2, :projector, inputs: [:hdmi]))
  setup.activities[0].screens.push(2)
  expect parts(setup) == [:gadget(:splitter, [:hdmi]), :gadget(:twin_switch, [:hdmi])]
}

test "a big room that's short of cables is told to buy one" {
  set_time_limit(120s)
  expect parts(big_room(each(0, 6))) == [:cable(:hdmi)]
}

fn check_advice(seed: u32) {
  before = planner.propose(random_room(seed)).plan
  for advice in advise(before) {
    after = planner.propose(with_part(before.setup, advice.part)).plan
    expect not advice.gains.is_empty()
    for demand in before.setup.demands() {
      is_kept = before.meets(demand) and not advice.losses.has(demand)
      expect after.meets(demand) == (is_kept or advice.gains.has(demand))
    }
  }
}

test "adding a suggested part gains and loses just what was said" (seed: u32) {
  set_time_limit(120s)
  check_advice(seed)
}

test "a wiring can be replayed though the search filled twin ports in another order" {
  check_advice(3)
}
