import ../search/planner
import ../search/rooms { random_room, with_notes }
import ./bench { at, cables, den, device }
import ./file_check
import ./formats
import ./setup { Setup }

// A player's outputs are joined to a box's inputs in order, and pinned to go to `pins`.
pub fn trading(pins: [Int]) -> Plan {
  plugs = pins.map(_ => formats.Connector.hdmi)
  var setup = Setup {
    devices: [device(0, :console, outputs: plugs), device(1, :box, inputs: plugs)],
    cables: cables(plugs),
    activities: [],
  }

  for index, pin in pins {
    edit cable = setup.cables[index]
    (cable.output_note, cable.input_note, cable.input_pin) =
      (at(0, index), at(1, index), at(1, pin))
  }

  planner.propose(setup).plan
}

test "each ring takes one step more than its changes" {
  plans = [trading([0, 1]), trading([1, 0]), trading([1, 2, 0]), trading([1, 0, 2, 4, 5, 3])]
  expect plans.map(plan => (change_count(plan), in_order(plan).size))
    == [(0, 0), (2, 3), (3, 4), (5, 7)]
}

test "a spare cable stays, but goes to its own pin and gives way to another's" {
  var setup = Setup { ..den(), activities: [] }
  expect in_order(planner.propose(setup).plan).is_empty()
  setup.cables[2].input_pin = at(2, 1)
  expect in_order(planner.propose(setup).plan) == [
    Step { cable: 1, end: :input, from: at(2, 1), to: none },
    Step { cable: 2, end: :input, from: none, to: at(2, 1) },
  ]
}

// Whether the port that an end is bound for is held by one that waits, in the end, for this one.
fn is_in_a_ring(before: [Cable], after: [Cable], start: Int, end: Direction) -> Bool {
  var index = start
  for _ in before {
    wanted = after[index].note(end) else return false
    index = before.find_where(cable => cable.note(end) == wanted) else return false
    if index == start { return true }
  }

  false
}

test "the steps can be followed, lead to the plan, and touch an end twice only in a ring" {
  set_time_limit(120s)
  seed = u32(each(0..300))
  setup = with_notes(random_room(seed), seed)
  plan = planner.propose(setup, effort: 10_000).plan
  steps = in_order(plan)
  var room = copy setup.cables
  for step in steps {
    cable = copy room[step.cable]
    expect cable.note(step.end) == step.from and step.from != step.to
    expect step.from is none or step.from != cable.pin(step.end)
    expect step.to is none or room.all(other => other.note(step.end) != step.to)
    room[step.cable].set_note(step.end, step.to)
  }

  expect room == rewired(plan) and file_check.is_consistent(Setup { ..setup, cables: room })
  for link in plan.links {
    expect room.any(
      it => (it.id, it.output_note, it.input_note)
        == (link.cable, some(link.output), some(link.input))
    )
  }

  touched = Set.of(steps.map(step => (step.cable, step.end)))
  expect touched.size == change_count(plan)
  for (cable, end) in touched {
    count = steps.count(step => (step.cable, step.end) == (cable, end))
    expect count == 1 or (count == 2 and is_in_a_ring(setup.cables, room, cable, end))
  }
}
