import ../rules/bench { at, cables, device, direct, split_room, watch }
import ../rules/edits
import ../rules/formats { Format, only }
import ../rules/gear { Activity, Cable }
import ./big_room { big_room }
import ./planner
import ./rooms { branching_room, random_room, small_room, with_notes }

fn parts(setup: Setup) -> List<Part> {
  suggest(planner.propose(setup).plan).map(suggestion => suggestion.part)
}

test "nothing is suggested when all is well, or when nothing could help" {
  var hopeless = direct()
  hopeless.devices[1].plays.set(:uhd, :unknown)
  expect parts(direct()).is_empty() and parts(hopeless).is_empty()
}

test "a gadget isn't sold for the sake of its leads" {
  expect parts(Setup { ..direct(), cables: [] }) == [:cable(:hdmi)]
}

test "a device that's out of reach needs a long cable" {
  var setup = direct()
  setup.devices[1].is_out_of_reach = true
  expect parts(setup) == [:long_cable(:hdmi, [at(1, 0)])]
}

test "two screens need a splitter, and spare cables count toward its leads" {
  var setup = Setup { ..direct(), cables: cables([:hdmi, :hdmi]) }
  setup.devices.push(device(2, :projector, inputs: [:hdmi]))
  setup.activities[0].screens.push(2)
  expect parts(setup) == [:gadget(:splitter, [:hdmi], false), :gadget(:twin_switch, [:hdmi], false)]
}

test "a big room that's short of cables is told to buy one" {
  set_time_limit(120s)
  expect parts(big_room(each(0, 6))) == [:cable(:hdmi)]
}

fn check_suggestions(setup: Setup) {
  before = planner.propose(setup).plan
  for suggestion in suggest(before) {
    after = planner.propose(with_part(before.setup, suggestion.part)).plan
    expect not suggestion.gains.is_empty()
    if suggestion.part is :gadget(gadget, leads, true) {
      plain = planner.propose(with_part(before.setup, :gadget(gadget, leads, false))).plan
      expect not suggestion.gains.all(demand => plain.meets(demand))
    }

    for demand in before.setup.demands() {
      is_kept = before.meets(demand) and not suggestion.losses.has(demand)
      expect after.meets(demand) == (is_kept or suggestion.gains.has(demand))

      // Whatever plays now, even as a fallback, plays at least as well unless it's listed as lost.
      had = before.route(demand)?.format else continue
      is_as_good = after.route(demand) is some(route) and Int(route.format) >= Int(had)
      expect suggestion.losses.has(Demand { ..demand, format: had }) == not is_as_good
    }
  }
}

test "adding a suggested part gains and loses just what was said" (seed: u32) {
  set_time_limit(120s)
  check_suggestions(random_room(seed))
}

test "a suggested part gains and loses what was said, in the same rooms on every run" {
  set_time_limit(120s)
  check_suggestions(small_room(u32(each(0..150))))
}

test "where the sound branches off, a part does what was said, and must scale only for a gain" {
  set_time_limit(120s)
  check_suggestions(branching_room(u32(each(0..100))))
}

test "notes change no suggestion, but for the count of changes that adding the part then shows" {
  set_time_limit(120s)
  seed = u32(each(0..60))
  setup = with_notes(small_room(seed), seed)
  found = suggest(rewiring.propose(setup).plan)
  expect found.map(it => Suggestion { ..it, changes: none })
    == suggest(planner.propose(small_room(seed)).plan)
  for suggestion in found {
    var grown = copy setup
    edits.apply(edit grown, :add_part(suggestion.part))
    count = steps.change_count(rewiring.propose(grown).plan)
    expect suggestion.changes == if setup.has_notes() { some(count) } else { none }
  }
}

test "a box needn't scale where that would only spare it a loss" {
  var setup = split_room()
  setup.devices.truncate(3)
  setup.activities.insert(0, watch(1, 0, speakers: [2]))
  demands = setup.demands()
  splitter = Suggestion {
    part: :gadget(:splitter, [], false),
    gains: [demands[1]],
    losses: [demands[2]],
  }

  expect suggest(planner.propose(setup).plan).has(splitter)
}

// Which demands are met once these parts are bought.
fn met_with(take setup: Setup, bought: [Part]) -> List<Bool> {
  var grown = setup
  for part in bought { grown = with_part(grown, part) }
  plan = planner.propose(grown, with_fallbacks: false).plan
  grown.demands().map(demand => plan.meets(demand))
}

test "a cable is suggested exactly when it helps, and a gadget whenever its leads alone won't do" {
  set_time_limit(120s)
  seed = u32(each(0..200))
  setup = if seed < 150 { small_room(seed) } else { branching_room(seed) }
  suggested = parts(setup)
  var wires = Connector.all.map(connector => Part.cable(connector))
  for far in setup.devices.filter(it => it.is_out_of_reach) {
    free = far.ports.filter(port => setup.cables.all(it => not it.is_pinned_to(far.socket(port))))
    wires += free.map(port => Part.long_cable(port.connector, [far.socket(port)]))
  }

  before = met_with(setup, [])
  for part in wires {
    expect suggested.has(part) == (met_with(setup, [part]) > before)
  }

  for gadget in Gadget.all {
    leads = gadget.ports().map(port => port.connector)
    if met_with(setup, [:gadget(gadget, leads, true)])
        > met_with(setup, leads.map(it => Part.cable(it))) {
      expect suggested.any(part => part is :gadget(found, _, _) and found == gadget)
    }
  }
}

test "no new cable, wherever it's run, does more than the best one that's suggested" {
  set_time_limit(120s)
  seed = each(0..100)
  var setup = small_room(u32(seed))
  for far in 0..seed % 5 { setup.devices[far].is_out_of_reach = true }
  suggested = parts(setup).filter(part => part is not :gadget(_, _, _))
  best = suggested.map(part => met_with(setup, [part])).max() else met_with(setup, [])

  for ideal in cables(Connector.all) {
    new = Cable { ..ideal, id: setup.fresh_id() }
    for output_pin in setup.pinnable(new, :output) {
      for input_pin in setup.pinnable(new, :input) {
        run = Cable { ..new, output_pin, input_pin }
        expect met_with(Setup { ..setup, cables: setup.cables + [run] }, []) <= best
      }
    }
  }
}

test "two players can share an optical input through a switch" {
  expect parts(Setup {
    devices: [
      device(0, :tuner, outputs: [:optical]),
      device(1, :console, outputs: [:optical]),
      device(2, :soundbar, inputs: [:optical]),
    ],
    cables: cables([:optical, :optical]),
    activities: [watch(0, 0, speakers: [2]), watch(1, 1, speakers: [2])],
  }) == [:gadget(:optical_switch, [:optical], false)]
}

test "a wiring can be replayed though the search filled twin ports in another order" {
  var setup = Setup {
    devices: [
      device(3, :receiver, inputs: [:optical, :hdmi], outputs: [:optical]),
      device(2, :television, inputs: [:hdmi], outputs: [:hdmi]),
      device(1, :tuner, outputs: [:hdmi]),
      device(0, :console, outputs: [:hdmi, :hdmi]),
    ],
    cables: cables([:hdmi, :hdmi, :hdmi]),
    activities: [
      watch(2, 1, screens: [2], speakers: [3]),
      watch(1, 2, speakers: [3]),
      Activity { ..watch(0, 0, screens: [2], speakers: [3]), picture: :hd },
    ],
  }

  for format in [Format.uhd_hdr, :surround] { setup.devices[0].sends.set(format, :no) }
  setup.devices[1].ports[0].return_channel = only([:surround, :lossless, :atmos])
  setup.devices[1].ports[1].carries.set(:atmos, :no)
  setup.devices[2].ports[0].carries.set(:hd, :no)
  setup.devices[3].ports[0].carries.set(:stereo, :no)
  setup.devices[3].ports[1].carries.set(:uhd_hdr, :no)
  setup.cables[0].carries.set(:hd, :no)
  setup.cables[2].carries.set(:atmos, :no)
  check_suggestions(setup)
}
