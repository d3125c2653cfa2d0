import ../rules/bench { at, cables, delivered, device, everything, watch }
import ../rules/edits
import ../rules/steps { trading }
import ./big_room { big_room }
import ./rooms { random_room, shuffled, with_notes }
import ../rules/gear

test "notes change nothing that a demand gets, and the search counts changes as the steps do" {
  set_time_limit(120s)
  seed = u32(each(0..200))
  setup = with_notes(random_room(seed), seed)
  afresh = planner.propose(random_room(seed)).plan
  plan = propose(setup).plan
  expect plan.setup == setup and delivered(plan) == delivered(afresh)

  rewirer = Rewirer(setup, plan.routes)
  expect rewirer.changes(rewirer.ways_of(plan.routes)) == steps.change_count(plan)
}

// These rooms are too big for the slow planner.
test "the order of the gear doesn't change the count, and once it's done there's no more to move" {
  set_time_limit(120s)
  seed = u32(each(0..200))
  var setup = with_notes(random_room(seed), seed)
  (a, b) = (propose(setup), propose(shuffled(setup, seed)))
  expect not a.may_take_fewer and not b.may_take_fewer
  expect steps.change_count(a.plan) == steps.change_count(b.plan)
  edits.apply(edit setup, :note_as_planned(a.plan))
  expect steps.change_count(propose(setup).plan) == 0
  today = planner.for_today(setup) else return
  expect delivered(today.plan) == delivered(a.plan)
    or setup.cables.any(it => is_out_of_bounds(setup, it))
}

// Whether a cable may do more today than the plan could ask of it.
fn is_out_of_bounds(setup: Setup, cable: gear.Cable) -> Bool {
  gear.Direction.all.any(
    end => cable.note(end) is some(socket) and not setup.may_plug(cable, end, socket)
  )
}

test "a big room with a few ends pulled out has just those put back" {
  set_time_limit(120s)
  var setup = shuffled(big_room(10), 3)
  edits.apply(edit setup, :note_as_planned(planner.propose(setup).plan))
  setup = shuffled(setup, 4)
  var pulled = 0
  for edit cable in setup.cables {
    if pulled == 3 or cable.output_note is none { continue }
    cable.output_note = none
    pulled += 1
  }

  proposal = propose(setup)
  expect steps.change_count(proposal.plan) == 3 and not proposal.may_take_fewer
}

test "a cable that's in one of two ARC ports is left there, and only its other end is plugged in" {
  var setup = Setup {
    devices: [
      device(0, :television, inputs: [:hdmi, :hdmi]),
      device(1, :soundbar, outputs: [:hdmi]),
    ],
    cables: cables([:hdmi]),
    activities: [watch(0, 0, speakers: [1])],
  }

  for edit one in setup.devices {
    for edit port in one.ports { port.return_channel = everything() }
  }

  setup.cables[0].input_note = at(0, each(0, 1))
  expect steps.change_count(propose(setup).plan) == 1
}

test "a wiring with fewer changes is a shortcut only if it has no more steps" {
  // Two rings take four changes and six steps, and one ring of five takes five and six.
  (two_rings, one_ring) = (trading([1, 0, 3, 2]), trading([1, 2, 3, 4, 0]))
  var opened = copy one_ring.setup
  opened.cables[0].input_note = none
  expect is_shortcut(two_rings, one_ring) and not is_shortcut(one_ring, one_ring)
  expect not is_shortcut(two_rings, planner.propose(opened).plan)
}
