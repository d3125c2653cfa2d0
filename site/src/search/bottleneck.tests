import ../rules/bench {
  at, cables, device, direct, every_skill, everything, one_arc_port, pinned_split_room, watch,
}
import ../rules/edits
import ../rules/formats { only }
import ../rules/gear { Device }
import ./planner
import ./rewiring
import ./rooms { branching_room, random_room, with_notes }

fn is_true(plan: Plan, demand: Demand, obstacle: Obstacle) -> Bool {
  match obstacle {
    :unknown(ability) =>
      plan.setup.answer_on(ability) == :unknown and is_relevant(plan, demand, ability)
    :lacking(ability) => plan.setup.answer_on(ability) == :no and is_relevant(plan, demand, ability)
    :taken(socket, peer) => plan.links.any(link => link.touches(socket) and link.touches(peer))
    :on_other_input(socket) => plan.input_setting(demand.activity, socket.device) == socket
    :needed_twice(socket, from, to) =>
      from != to and plan.setup.port(socket)?.return_channel is not none
    :pinned_apart(a, b) =>
      plan.setup.cables.count(it => it.is_pinned_to(a) or it.is_pinned_to(b)) == 2
    :out_of_reach(id) => plan.setup.device(id)?.is_out_of_reach == true
    :no_cable(connector, from, to, _) => [from, to].all(
      id => plan.setup.device(id)?.ports.any(port => port.connector == connector) == true
    )
    :no_path => not can_meet(flawless(plan.setup), [demand])
  }
}

// A sound may be held up by its activity's picture, if that's shown as it was asked for.
fn is_relevant(plan: Plan, demand: Demand, ability: Ability) -> Bool {
  shown = plan.setup.demands().first_where(
    it => it.activity == demand.activity and it.format.medium == :picture and plan.meets(it)
  )
  match ability {
    :support(_, format) => format == demand.format or format == shown?.format
    :skill(_, :scale) if demand.format.medium == :picture or shown is none => false
    :skill(id, skill) => plan.setup.device(id)?.possible_skills().has(skill) == true
  }
}

// Whether these demands could all be met, if there were no others.
fn can_meet(take setup: Setup, demands: [Demand]) -> Bool {
  var asked = setup
  for edit activity in asked.activities {
    own = demands.filter(demand => demand.activity == activity.id)
    activity.screens = own.filter(it => it.format.medium == :picture).map(it => it.target)
    activity.speakers = own.filter(it => it.format.medium == :sound).map(it => it.target)
  }

  plan = planner.propose(asked).plan
  demands.all(demand => plan.meets(demand))
}

// The same ports, all in reach, with a yes to everything and plenty of loose cables.
fn flawless(take setup: Setup) -> Setup {
  var ideal = setup
  ideal.cables = cables(ideal.devices.flat_map(it => it.ports.map(port => port.connector)))
  for edit one in ideal.devices {
    (one.sends, one.plays, one.is_out_of_reach) = (everything(), everything(), false)
    for skill in every_skill() { one.set_skill(skill, :yes) }
    for edit port in one.ports {
      port.carries = everything()
      if port.return_channel is not none { port.return_channel = everything() }
    }
  }

  ideal
}

// Whether an owner can clear an obstacle without unplugging anything.
fn is_mendable(setup: Setup, demand: Demand, obstacle: Obstacle) -> Bool {
  match obstacle {
    :unknown(_) | :no_cable(_, _, _, _) | :out_of_reach(_) | :lacking(:support(:cable(_), _)) =>
      true
    // These end the report, so there may be more behind them.
    :lacking(:support(:destination(_), _)) => false
    :lacking(:support(:sender(id), _)) if id == demand.source => false
    :lacking(ability) => flawless(setup).answer_on(ability) == :yes
    else => false
  }
}

// Whether a demand works once these are cleared, with all that worked before left plugged in.
fn works_without(plan: Plan, demand: Demand, cleared: [Obstacle]) -> Bool {
  var setup = copy plan.setup
  working = plan.routes.filter(route => route.is_as_wanted())
  for hop in working.flat_map(route => route.hops) { edits.apply(edit setup, :pin(hop.link)) }
  for obstacle in cleared {
    change: edits.Edit = match obstacle {
      :unknown(ability) | :lacking(ability) => :answer(ability, :yes)
      :no_cable(connector, _, _, _) => :add_part(:cable(connector))
      :out_of_reach(id) => {
        far = setup.device(id) else panic("an obstacle names a real device")
        :put_device(Device { ..far, is_out_of_reach: false })
      }
      else => panic("that can't be mended")
    }

    edits.apply(edit setup, change)
  }

  can_meet(setup, working.map(route => route.demand) + [demand])
}

// The plan with the lower demands given up, and the cables that only they used back in the drawer.
fn without_lower(plan: Plan, demand: Demand) -> Plan {
  demands = plan.setup.demands()
  lower = demands[(demands.find(demand) else panic("it was asked for")) + 1..]
  routes = plan.routes.filter(route => not lower.has(route.demand))
  links = plan.links.filter(link => {
    routes.any(route => route.hops.any(hop => hop.link == link))
      or plan.setup.cables.any(cable => wiring.pinned_link(cable) == link)
  })

  Plan.checked(plan.setup, links, routes) else panic("a plan still holds with less in it")
}

fn find_and_check(whole: Plan, demand: Demand) -> List<Obstacle> {
  found = find(whole, demand)
  plan = without_lower(whole, demand)
  expect found == find(plan, demand)
  expect found.all(obstacle => is_true(plan, demand, obstacle))
  if not plan.meets(demand) and found.all(obstacle => is_mendable(plan.setup, demand, obstacle)) {
    expect works_without(plan, demand, found)
  }

  found
}

// What's in the way of the last demand.
fn obstacles(setup: Setup) -> List<Obstacle> {
  find_and_check(planner.propose(setup).plan, setup.demands().last() else panic("no demands"))
}

test "a blank is told apart from a no" {
  var setup = direct()
  setup.cables[0].carries.set(:uhd, :unknown)
  setup.devices[1].ports[0].carries.set(:uhd, :no)
  expect obstacles(setup)
    == [:unknown(:support(:cable(0), :uhd)), :lacking(:support(:port(at(1, 0)), :uhd))]
}

test "a screen that can't show the format is the whole story" {
  var setup = Setup { ..direct(), cables: [] }
  setup.devices[1].plays = only([:hd])
  expect obstacles(setup) == [:lacking(:support(:destination(1), :uhd))]
}

test "a weak cable is named only if it's pinned" {
  var setup = direct()
  setup.cables[0].carries = only([:hd])
  expect obstacles(setup) == [:no_cable(:hdmi, 0, 1, none)]
  setup.cables[0].input_pin = at(1, 0)
  expect obstacles(setup) == [:lacking(:support(:cable(0), :uhd))]
}

test "a doubtful cable isn't asked about while there's a good one to spare" {
  var setup = Setup { ..direct(), cables: cables([:hdmi, :hdmi]) }
  setup.cables[each(0, 1)].carries.set(:uhd, :unknown)
  setup.devices[1].ports[0].carries.set(:uhd, :no)
  expect obstacles(setup) == [:lacking(:support(:port(at(1, 0)), :uhd))]
}

test "a port that another activity needs is named, with who has it" {
  var setup = Setup { ..direct(), cables: cables([:hdmi, :hdmi]) }
  setup.devices.push(device(2, :tuner, outputs: [:hdmi]))
  setup.activities.push(watch(1, 2, screens: [1]))
  expect obstacles(setup) == [:taken(at(1, 0), at(0, 0))]
}

test "a port, a cable or a setting that only a lower demand holds isn't blamed, but a pin is" {
  var setup = Setup {
    devices: [
      device(0, :console, outputs: [:hdmi, :hdmi]),
      device(1, :television, inputs: [:hdmi, :hdmi]),
    ],
    cables: cables([:hdmi]),
    activities: [watch(0, 0, screens: [1], speakers: [1])],
  }

  setup.devices[0].ports[0].carries = only([], blank: [:uhd])
  setup.devices[0].ports[1].carries = only([:surround])
  setup.devices[1].ports[each(0, 1)].carries = only([:surround])
  picture = setup.demands()[0]
  expect find_and_check(planner.propose(setup).plan, picture)
    == [:unknown(:support(:port(at(0, 0)), :uhd))]

  setup.devices[1].ports = [Port.input(0, "In", :hdmi, everything())]
  setup.cables = cables([:hdmi, :hdmi])
  (setup.cables[0].output_pin, setup.cables[0].input_pin) = (at(0, 1), at(1, 0))
  expect find_and_check(planner.propose(setup).plan, picture).has(:taken(at(1, 0), at(0, 1)))
}

test "a device may be out of reach, or have no matching port" {
  var far = direct(), odd = direct()
  far.devices[1].is_out_of_reach = true
  odd.devices[1].ports[0].connector = :component
  expect obstacles(far) == [:out_of_reach(1)]
  expect obstacles(odd) == [:no_path]
}

test "a device can't take the sound from one input while it shows another" {
  var setup = Setup {
    devices: [
      device(0, :console, outputs: [:hdmi, :optical]),
      device(1, :television, inputs: [:hdmi, :optical]),
    ],
    cables: cables([:hdmi, :optical]),
    activities: [watch(0, 0, screens: [1], speakers: [1])],
  }

  setup.devices[0].ports[0].carries = only([:uhd])
  expect obstacles(setup) == [:on_other_input(at(1, 0))]
}

test "a blank conversion is named, though the device is nearer by a plug that it can't convert" {
  var setup = Setup {
    devices: [
      device(0, :tuner, outputs: [:optical, :coaxial]),
      device(1, :box, inputs: [:optical, :coaxial], outputs: [:hdmi]),
      device(2, :soundbar, inputs: [:hdmi]),
    ],
    cables: cables([:optical, :coaxial, :hdmi]),
    activities: [watch(0, 0, speakers: [2])],
  }

  setup.devices[1].set_skill(:convert(:optical, :hdmi), :no)
  setup.cables[1].carries.set(:surround, :unknown)
  expect obstacles(setup)
    == [:unknown(:support(:cable(1), :surround)), :unknown(:skill(1, :convert(:coaxial, :hdmi)))]
}

test "sound that's inside a picture is held up by a blank or a lack for that picture" {
  var setup = pinned_split_room()
  expect obstacles(setup) == [:unknown(:skill(3, :scale))]
  setup.devices[3].set_skill(:scale, :no)
  expect obstacles(setup) == [:lacking(:skill(3, :scale))]
  setup.devices[2].ports[0].carries.set(:uhd, :unknown)
  expect obstacles(setup) == [:unknown(:support(:port(at(2, 0)), :uhd))]
  setup.devices[2].ports[0].carries.set(:uhd, :yes)
  setup.cables[each(1, 2)].carries.set(:uhd, :no)
  expect obstacles(setup) == [:no_cable(:hdmi, 3, 2, :uhd)]
}

test "two ports can't be joined while each has its own pinned cable" {
  var setup = Setup { ..direct(), cables: cables([:hdmi, :hdmi, :hdmi]) }
  setup.cables[0].output_pin = at(0, 0)
  setup.cables[1].input_pin = at(1, 0)
  expect obstacles(setup) == [:pinned_apart(at(0, 0), at(1, 0))]
}

test "a port can't take the sound in by one cable and send it back by another" {
  var setup = one_arc_port()
  setup.cables[0].input_pin = each(none, some(at(1, 0)))
  setup.cables[1].output_pin = each(none, some(at(2, 0)))
  expect obstacles(setup) == [:needed_twice(at(1, 0), 0, 2)]
}

test "an ARC port isn't blamed if the sound could come in by another" {
  var setup = one_arc_port([:hdmi, :hdmi])
  setup.devices[1].ports[1].carries.set(:stereo, :unknown)
  expect obstacles(setup) == [:unknown(:support(:port(at(1, 1)), :stereo))]
}

test "an ARC mark on an optical port is blamed, and brings no question about converting from it" {
  var setup = Setup {
    devices: [
      device(0, :television, inputs: [:optical]),
      device(1, :box, outputs: [:optical, :hdmi]),
      device(2, :soundbar, inputs: [:hdmi]),
    ],
    cables: cables([:optical, :hdmi]),
    activities: [watch(0, 0, speakers: [2])],
  }

  for id in [0, 1] { setup.devices[id].ports[0].return_channel = everything() }
  expect obstacles(setup)
    == [0, 1].map(id => Obstacle.lacking(:support(:return_channel(at(id, 0)), :surround)))
}

test "a device on the way is called out of reach once, and not for each of its ports" {
  var setup = one_arc_port([:hdmi, :hdmi])
  setup.devices[1].is_out_of_reach = true
  expect obstacles(setup) == [:out_of_reach(1)]
}

fn check_room(setup: Setup) {
  plan = rewiring.propose(setup).plan
  for demand in setup.demands() {
    expect find_and_check(plan, demand).is_empty() == plan.meets(demand)
  }
}

test "a demand has obstacles exactly when it's unmet, and they're true and complete" (seed: u32) {
  set_time_limit(120s)
  check_room(random_room(seed))
}

test "the obstacles are true and complete in the same thousand rooms on every run" {
  set_time_limit(120s)
  check_room(random_room(u32(each(0..1000))))
}

test "the obstacles are true and complete where the sound has to branch off the picture" {
  set_time_limit(120s)
  check_room(branching_room(u32(each(0..1000))))
}

test "the obstacles are true and complete for a plan that keeps near to today's wiring" {
  set_time_limit(120s)
  seed = u32(each(0..400))
  check_room(with_notes(if seed % 2 == 0 { random_room(seed) } else { branching_room(seed) }, seed))
}

test "a demand that the search gave up on is met if the final wiring leaves nothing in its way" {
  set_time_limit(120s)
  setup = random_room(8587)

  // If the random rooms change and this fails, look for another seed.
  expect planner.propose(setup, with_fallbacks: false).undecided.size == 1
  expect planner.propose(setup).undecided.is_empty()
  check_room(setup)
}

test "ARC marks make no difference to a picture's bottleneck" {
  set_time_limit(120s)
  seed = u32(each(0..2000))
  var marked = if seed % 2 == 0 { random_room(seed) } else { branching_room(seed) }
  for edit activity in marked.activities { activity.speakers.clear() }
  plan = planner.propose(marked).plan
  var plain = copy marked
  for edit one in plain.devices {
    for edit port in one.ports { port.return_channel = none }
  }

  same = Plan.checked(plain, plan.links, plan.routes) else panic("no picture needs ARC")
  for demand in marked.demands() { expect find(plan, demand) == find(same, demand) }
}
