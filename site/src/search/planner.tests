import ../rules/bench { at, cables, delivered, device, everything, two_players, watch }
import ../rules/formats { only }
import ./rooms { random_room, shuffled, small_room }

fn one_good_port() -> Setup {
  var setup = two_players()
  setup.devices[2].ports[1].carries = only([:hd])
  setup
}

test "the one good port goes to the first activity, and the other falls back" {
  expect delivered(propose(one_good_port()).plan) == [Format.uhd, Format.hd]
}

test "an earlier activity is moved off a good port that it doesn't need" {
  var setup = one_good_port()
  setup.activities[0].picture = :hd
  expect delivered(propose(setup).plan) == [Format.hd, Format.uhd]
  expect propose(setup).plan.input_setting(0, 2) == at(2, 1)
}

test "a pinned cable stays, even where it does no good" {
  var setup = one_good_port()
  setup.activities[0].picture = :hd
  (setup.cables[0].output_pin, setup.cables[0].input_pin) = (at(0, 0), at(2, 0))
  expect delivered(propose(setup).plan) == [Format.hd, Format.hd]
}

test "sound goes back down a cable only if both ports have a return channel" {
  var setup = Setup {
    devices: [device(0, :television, inputs: [:hdmi]), device(1, :soundbar, outputs: [:hdmi])],
    cables: cables([:hdmi]),
    activities: [watch(0, 0, screens: [0], speakers: [1])],
  }

  setup.devices[0].ports[0].return_channel = everything()
  expect delivered(propose(setup).plan) == [Format.uhd, none]
  setup.devices[1].ports[0].return_channel = only([:stereo], blank: [:surround])
  expect delivered(propose(setup).plan) == [Format.uhd, Format.stereo]
}

test "a source doesn't send one screen 4K and the other 1080p" {
  var setup = Setup {
    devices: [
      device(0, :disc_player, outputs: [:hdmi, :hdmi]),
      device(1, :television, inputs: [:hdmi]),
      device(2, :projector, inputs: [:hdmi]),
    ],
    cables: cables([:hdmi, :hdmi]),
    activities: [watch(0, 0, screens: [1, 2])],
  }

  setup.devices[2].plays = only([:hd])
  expect delivered(propose(setup).plan) == [Format.uhd, none]
  setup.devices[1].plays = only([:hd])
  expect delivered(propose(setup).plan) == [Format.hd, Format.hd]
}

test "a search that runs out of effort says so" {
  expect propose(one_good_port()).undecided.is_empty()
  expect propose(one_good_port(), effort: 1).undecided == one_good_port().demands()
}

test "a search that's cut short calls a demand undecided before it calls a possible one blocked" (
  seed: u32,
  effort: u8,
) {
  setup = random_room(seed)
  full = propose(setup).plan
  short = propose(setup, effort: effort)
  missed = setup.demands().first_where(demand => short.plan.meets(demand) != full.meets(demand))
  if missed is some(demand) { expect short.undecided.has(demand) }
  expect not short.undecided.any(demand => short.plan.meets(demand))
}

test "a search that's cut short owns up to the first fallback that it misses" {
  setup = small_room(u32(each(0..100)))
  full = propose(setup)
  short = propose(setup, effort: each(10, 30, 100))
  expect full.unsettled.is_empty()
  expect not short.unsettled.any(demand => short.plan.meets(demand))
  if setup.demands().any(it => short.plan.meets(it) != full.plan.meets(it)) { return }
  if first_difference(short.plan, full.plan) is some(demand) { expect short.unsettled.has(demand) }
}

fn first_difference(a: Plan, b: Plan) -> Demand? {
  a.setup.demands().first_where(demand => a.route(demand)?.format != b.route(demand)?.format)
}

test "an empty setup has an empty plan" { expect propose(Setup.empty()).plan.links.is_empty() }

test "a port with a pinned cable isn't mistaken for a twin of its neighbor" {
  var setup = Setup {
    devices: [device(0, :console, outputs: [:hdmi]), device(1, :projector, inputs: [:hdmi, :hdmi])],
    cables: cables([:hdmi]),
    activities: [watch(0, 0, screens: [1])],
  }

  setup.cables[0].input_pin = at(1, 1)
  expect delivered(propose(setup).plan) == [Format.uhd]
}

test "a fallback doesn't take the port that a lower activity's demand needs" {
  var setup = one_good_port()
  setup.devices[2].ports.retain(port => port.id == 1)
  setup.activities[1].picture = :hd
  expect delivered(propose(setup).plan) == [none, Format.hd]
}

// These rooms are too big for the slow planner, but a search that missed a wiring would be unlikely
// to miss it in both orders.
fn compare_orders(seed: u32) {
  a = propose(random_room(seed))
  b = propose(shuffled(random_room(seed), seed))
  expect a.plan.setup.demands().all(demand => a.plan.meets(demand) == b.plan.meets(demand))
  if first_difference(a.plan, b.plan) is some(demand) {
    expect a.unsettled.has(demand) or b.unsettled.has(demand)
  }
}

test "the order that the gear is listed in changes nothing that a demand gets" (seed: u32) {
  compare_orders(seed)
}

test "the order of the gear changes a fallback only if the search says that it gave up on it" {
  set_time_limit(120s)
  compare_orders(5180)
}
