import ../rules/bench { at, cables, device, every_skill, split_room, watch }
import ../rules/formats { Capabilities, Format, only }
import ../rules/gear { Activity, Cable }
import ./big_room { big_room }
import ./rooms { branching_room, random_room, small_room, with_notes }

fn parts(setup: Setup) -> List<Part> {
  advise(planner.propose(setup).plan).map(advice => advice.part)
}

fn direct() -> Setup {
  Setup {
    devices: [device(0, :console, outputs: [:hdmi]), device(1, :television, inputs: [:hdmi])],
    cables: cables([:hdmi]),
    activities: [watch(0, 0, screens: [1])],
  }
}

test "nothing is suggested when all is well, or when nothing could help" {
  var hopeless = direct()
  hopeless.devices[1].plays.set(:uhd, :unknown)
  expect parts(direct()).is_empty() and parts(hopeless).is_empty()
}

test "a gadget isn't sold for the sake of its leads" {
  expect parts(Setup { ..direct(), cables: [] }) == [:cable(:hdmi)]
}

test "a device that's out of reach needs a long cable" {
  var setup = direct()
  setup.devices[1].is_out_of_reach = true
  expect parts(setup) == [:long_cable(:hdmi, [at(1, 0)])]
}

test "two screens need a splitter, and spare cables count toward its leads" {
  var setup = Setup { ..direct(), cables: cables([:hdmi, :hdmi]) }
  setup.devices.push(device(2, :projector, inputs: [:hdmi]))
  setup.activities[0].screens.push(2)
  expect parts(setup) == [:gadget(:splitter, [:hdmi], false), :gadget(:twin_switch, [:hdmi], false)]
}

test "a big room that's short of cables is told to buy one" {
  set_time_limit(120s)
  expect parts(big_room(each(0, 6))) == [:cable(:hdmi)]
}

fn check_advice(setup: Setup) {
  before = planner.propose(setup).plan
  for advice in advise(before) {
    after = planner.propose(with_part(before.setup, advice.part)).plan
    expect not advice.gains.is_empty()
    if advice.part is :gadget(gadget, leads, true) {
      plain = planner.propose(with_part(before.setup, :gadget(gadget, leads, false))).plan
      expect not advice.gains.all(demand => plain.meets(demand))
    }

    for demand in before.setup.demands() {
      is_kept = before.meets(demand) and not advice.losses.has(demand)
      expect after.meets(demand) == (is_kept or advice.gains.has(demand))

      // Whatever plays now, even as a fallback, plays at least as well unless it's listed as lost.
      had = before.route(demand)?.format else continue
      is_as_good = after.route(demand) is some(route) and Int(route.format) >= Int(had)
      expect advice.losses.has(Demand { ..demand, format: had }) == not is_as_good
    }
  }
}

test "adding a suggested part gains and loses just what was said" (seed: u32) {
  set_time_limit(120s)
  check_advice(random_room(seed))
}

test "it does in the same rooms on every run" {
  set_time_limit(120s)
  check_advice(small_room(u32(each(0..150))))
}

test "it does where the sound branches off, and a box must scale only if its gains rely on that" {
  set_time_limit(120s)
  check_advice(branching_room(u32(each(0..100))))
}

test "notes change no advice, but for the count of changes that adding the part then shows" {
  set_time_limit(120s)
  seed = u32(each(0..60))
  setup = with_notes(small_room(seed), seed)
  found = advise(rewiring.propose(setup).plan)
  expect found.map(it => Advice { ..it, changes: none })
    == advise(planner.propose(small_room(seed)).plan)
  for advice in found {
    var grown = copy setup
    edits.apply(edit grown, :add_part(advice.part))
    count = steps.change_count(rewiring.propose(grown).plan)
    expect advice.changes == if setup.has_notes() { some(count) } else { none }
  }
}

test "a box needn't scale where that would only spare it a loss" {
  var setup = split_room()
  setup.devices.truncate(3)
  setup.activities.insert(0, watch(1, 0, speakers: [2]))
  demands = setup.demands()
  splitter = Advice {
    part: :gadget(:splitter, [], false),
    gains: [demands[1]],
    losses: [demands[2]],
  }

  expect advise(planner.propose(setup).plan).has(splitter)
}

// Which demands are met once these parts are bought.
fn met_with(take setup: Setup, bought: [Part]) -> List<Bool> {
  var grown = setup
  for part in bought { grown = with_part(grown, part) }
  plan = planner.propose(grown, with_fallbacks: false).plan
  grown.demands().map(demand => plan.meets(demand))
}

test "a cable is suggested exactly when it helps, and a gadget whenever its leads alone won't do" {
  set_time_limit(120s)
  seed = u32(each(0..200))
  setup = if seed < 150 { small_room(seed) } else { branching_room(seed) }
  suggested = parts(setup)
  var wires = Connector.all.map(connector => Part.cable(connector))
  for far in setup.devices.filter(it => it.is_out_of_reach) {
    free = far.ports.filter(port => setup.cables.all(it => not it.is_pinned_to(far.socket(port))))
    wires += free.map(port => Part.long_cable(port.connector, [far.socket(port)]))
  }

  before = met_with(setup, [])
  for part in wires {
    expect suggested.has(part) == (met_with(setup, [part]) > before)
  }

  for gadget in Gadget.all {
    leads = gadget.ports().map(port => port.connector)
    if met_with(setup, [:gadget(gadget, leads, true)])
        > met_with(setup, leads.map(it => Part.cable(it))) {
      expect suggested.any(part => part is :gadget(found, _, _) and found == gadget)
    }
  }
}

test "no new cable, wherever it's run, does more than the best one that's suggested" {
  set_time_limit(120s)
  seed = each(0..100)
  var setup = small_room(u32(seed))
  for far in 0..seed % 5 { setup.devices[far].is_out_of_reach = true }
  suggested = parts(setup).filter(part => part is not :gadget(_, _, _))
  best = suggested.map(part => met_with(setup, [part])).max() else met_with(setup, [])

  for ideal in cables(Connector.all) {
    new = Cable { ..ideal, id: setup.fresh_id() }
    for output_pin in setup.pinnable(new, :output) {
      for input_pin in setup.pinnable(new, :input) {
        run = Cable { ..new, output_pin, input_pin }
        expect met_with(Setup { ..setup, cables: setup.cables + [run] }, []) <= best
      }
    }
  }
}

// The setup with a yes to each blank in turn, even one that no form lists.
fn with_each_yes(setup: Setup) -> List<(Ability, Setup)> {
  var found = List<(Ability, Setup)>()
  for at, one in setup.devices {
    for skill in every_skill().filter(it => one.skill_answer(it) == :unknown) {
      var answered = copy setup
      answered.devices[at].skills[skill] = true
      found.push((:skill(one.id, skill), answered))
    }

    for format in blanks_in(one.sends) {
      var answered = copy setup
      answered.devices[at].sends.stated[format] = true
      found.push((:support(:sender(one.id), format), answered))
    }

    for format in blanks_in(one.plays) {
      var answered = copy setup
      answered.devices[at].plays.stated[format] = true
      found.push((:support(:destination(one.id), format), answered))
    }

    for index, port in one.ports {
      for format in blanks_in(port.carries) {
        var answered = copy setup
        answered.devices[at].ports[index].carries.stated[format] = true
        found.push((:support(:port(one.socket(port)), format), answered))
      }

      channel = port.return_channel else continue
      for format in blanks_in(channel) {
        var answered = copy setup, ticked = copy channel
        ticked.stated[format] = true
        answered.devices[at].ports[index].return_channel = ticked
        found.push((:support(:return_channel(one.socket(port)), format), answered))
      }
    }
  }

  for at, cable in setup.cables {
    for format in blanks_in(cable.carries) {
      var answered = copy setup
      answered.cables[at].carries.stated[format] = true
      found.push((:support(:cable(cable.id), format), answered))
    }
  }

  found
}

fn blanks_in(capabilities: Capabilities) -> List<Format> {
  Format.all.filter(format => not capabilities.stated.has(format))
}

// Skills come first, and then the formats from the humblest. Within a format, devices come before
// ports, and ports before cables. Ties keep the order of the gear, and then that of the demands.
fn turn_of(blank: Ability) -> (Int, Int) {
  match blank {
    :skill(_, _) => (-1, 0)
    :support(:sender(_) | :destination(_), format) => (Int(format), 0)
    :support(:port(_) | :return_channel(_), format) => (Int(format), 1)
    :support(:cable(_), format) => (Int(format), 2)
  }
}

fn all_prospects(setup: Setup) -> List<Prospect> {
  proposal = planner.propose(setup)
  Topic.all.flat_map(topic => prospects(proposal, topic))
}

fn check_prospects(setup: Setup) {
  before = planner.propose(setup).plan
  var expected = List<Prospect>()
  for (blank, answered) in with_each_yes(setup) {
    after = planner.propose(answered).plan
    for demand in setup.demands().filter(it => after.meets(it) and not before.meets(it)) {
      expected.push(Prospect { blank, demand })
    }
  }

  expect all_prospects(setup) == expected.sorted_by(prospect => turn_of(prospect.blank))
}

fn unanswered(take setup: Setup) -> Setup {
  var blank = setup
  for edit one in blank.devices { one.skills.clear() }
  blank
}

test "a blank is asked about exactly where a yes to it alone would get a demand met" {
  set_time_limit(120s)
  seed = u32(each(0..100))
  setup = if each(true, false) { small_room(seed) } else { branching_room(seed) }
  check_prospects(if each(true, false) { setup } else { unanswered(setup) })
}

// The room with a blank in place of each no.
fn unsure(take setup: Setup) -> Setup {
  var blank = setup
  for edit cable in blank.cables { cable.carries.stated.retain((_, is_yes) => is_yes) }
  for edit one in blank.devices {
    one.sends.stated.retain((_, is_yes) => is_yes)
    one.plays.stated.retain((_, is_yes) => is_yes)
    for edit port in one.ports {
      port.carries.stated.retain((_, is_yes) => is_yes)
      if edit port.return_channel is some(channel) { channel.stated.retain((_, is_yes) => is_yes) }
    }
  }

  blank
}

test "it is where every flaw is a blank, and those rooms ask about every kind of thing" {
  set_time_limit(300s)
  var kinds = Set<Int>()
  for seed in 0..300 {
    setup = unsure(small_room(u32(seed)))
    check_prospects(setup)
    for prospect in all_prospects(setup) {
      kinds.add(match prospect.blank {
        :skill(_, _) => 0
        :support(:sender(_), _) => 1
        :support(:destination(_), _) => 2
        :support(:port(_), _) => 3
        :support(:return_channel(_), _) => 4
        :support(:cable(_), _) => 5
      })
    }
  }

  expect kinds.size == 6
}

test "two players can share an optical input through a switch" {
  expect parts(Setup {
    devices: [
      device(0, :tuner, outputs: [:optical]),
      device(1, :console, outputs: [:optical]),
      device(2, :soundbar, inputs: [:optical]),
    ],
    cables: cables([:optical, :optical]),
    activities: [watch(0, 0, speakers: [2]), watch(1, 1, speakers: [2])],
  }) == [:gadget(:optical_switch, [:optical], false)]
}

test "a wiring can be replayed though the search filled twin ports in another order" {
  var setup = Setup {
    devices: [
      device(3, :receiver, inputs: [:optical, :hdmi], outputs: [:optical]),
      device(2, :television, inputs: [:hdmi], outputs: [:hdmi]),
      device(1, :tuner, outputs: [:hdmi]),
      device(0, :console, outputs: [:hdmi, :hdmi]),
    ],
    cables: cables([:hdmi, :hdmi, :hdmi]),
    activities: [
      watch(2, 1, screens: [2], speakers: [3]),
      watch(1, 2, speakers: [3]),
      Activity { ..watch(0, 0, screens: [2], speakers: [3]), picture: :hd },
    ],
  }

  for format in [Format.uhd_hdr, :surround] { setup.devices[0].sends.set(format, :no) }
  setup.devices[1].ports[0].return_channel = only([:surround, :lossless, :atmos])
  setup.devices[1].ports[1].carries.set(:atmos, :no)
  setup.devices[2].ports[0].carries.set(:hd, :no)
  setup.devices[3].ports[0].carries.set(:stereo, :no)
  setup.devices[3].ports[1].carries.set(:uhd_hdr, :no)
  setup.cables[0].carries.set(:hd, :no)
  setup.cables[2].carries.set(:atmos, :no)
  check_advice(setup)
}
