import ../search/planner
import ./bench { at, cables, device, watch }
import ./formats { Connector }
import ./setup { Setup }

// A box splits a console's signal between a television and a receiver that may not take 4K.
fn split(branch: Connector) -> Setup {
  var setup = Setup {
    devices: [
      device(0, :console, outputs: [:hdmi]),
      device(1, :box, inputs: [:hdmi], outputs: [:hdmi, branch]),
      device(2, :television, inputs: [:hdmi]),
      device(3, :receiver, inputs: [branch]),
    ],
    cables: cables([:hdmi, :hdmi, branch]),
    activities: [watch(0, 0, screens: [2], speakers: [3]), watch(1, 0, speakers: [3])],
  }

  setup.devices[3].ports[0].carries.set(:uhd, :unknown)
  setup
}

fn cautions(setup: Setup) -> List<Caution?> {
  plan = planner.propose(setup).plan
  expect setup.demands().all(demand => plan.meets(demand))
  setup.demands().map(demand => scaling_needed(plan, demand))
}

test "only the sound that travels with a picture gets a caution" {
  expect cautions(split(:hdmi)) == [none, Caution { output: at(1, 2), picture: :uhd }, none]
}

test "sound that leaves by another kind of plug needs none" {
  expect cautions(split(:optical)) == [none, none, none]
}
