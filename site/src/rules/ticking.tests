// Ticking off the steps one at a time, in any order.
import json
import random
import ../search/big_room { big_room }
import ../search/planner
import ../search/rewiring
import ../search/rooms { random_room, with_notes }
import ./bench { at, delivered, den, den_with_a_trade, den_with_blue_loose }
import ./edits
import ./file_check
import ./goal { Goal }
import ./plan { Plan }
import ./setup { Setup }
import ./steps

pub fn pressed(take setup: Setup, plan: Plan, index: Int) -> Setup {
  var changed = setup
  edits.apply(edit changed, :note_step(plan, steps.in_order(plan)[index]))
  changed
}

fn goal_of(plan: Plan) -> Goal { Goal { links: plan.links, routes: plan.routes } }

test "in a ring, each step waits for the one before" {
  setup = den_with_a_trade()
  plan = rewiring.propose(setup).plan
  expect [0, 1, 2].map(index => steps.awaited(steps.in_order(plan), index)) == [none, 0, 1]
  expect [0, 1, 2].map(index => pressed(setup, plan, index) == setup) == [false, true, true]
}

test "a step does nothing once anything has changed since its plan" {
  var setup = den_with_blue_loose()
  plan = rewiring.propose(setup).plan
  expect pressed(setup, plan, 0) == Setup { ..den(), goal: goal_of(plan) }
  match each(0..4) {
    0 => setup.cables.truncate(1)
    1 => setup.cables.reverse()
    2 => setup.cables[2].input_pin = at(2, 1)
    else => setup.activities.truncate(1)
  }

  expect pressed(setup, plan, 0) == setup
}

test "a step notes just its own end, unless its port is full, and then it says what to wait for" {
  set_time_limit(120s)
  seed = u32(each(0..300))
  setup = with_notes(random_room(seed), seed)
  plan = rewiring.propose(setup, effort: 10_000).plan
  listed = steps.in_order(plan)
  for index, step in listed {
    holder = setup.cables.find_where(it => step.to is not none and it.note(step.end) == step.to)
    expect steps.awaited(listed, index).map(earlier => listed[earlier].cable) == holder
    var expected = copy setup
    if holder is none {
      expect setup.cables[step.cable].note(step.end) == step.from
      expected.cables[step.cable].set_note(step.end, step.to)
      if expected.has_notes() { expected.goal = goal_of(plan) }
    }

    expect pressed(setup, plan, index) == expected
  }
}

test "in any order, the steps come to an end, never take more changes, and cost no demand" {
  set_time_limit(120s)
  seed = u32(each(0..200))
  var setup = with_notes(random_room(seed), seed), rng = random.new(seed)
  first = rewiring.propose(setup).plan
  var plan = copy first, presses_left = 2 * steps.change_count(first)
  while setup.has_notes() and steps.change_count(plan) > 0 {
    expect presses_left > 0
    listed = steps.in_order(plan)
    ready = List.filled_by(listed.size, it => it).filter(it => steps.awaited(listed, it) is none)
    setup = pressed(setup, plan, ready[rng.below(ready.size)])
    next = rewiring.propose(setup).plan
    expect not setup.has_notes() or steps.change_count(next) <= steps.change_count(plan)
    expect delivered(next) == delivered(first)
    expect setup.without_notes_or_goal() == first.setup.without_notes_or_goal()
    plan = next
    presses_left -= 1
  }
}

pub fn reloaded(setup: Setup) -> Setup {
  found = json.try_decode<Setup>(json.encode(setup)) else panic("a setup reads back")
  expect file_check.is_consistent(found)
  found
}

fn met_count(plan: Plan) -> Int { plan.setup.demands().count(demand => plan.meets(demand)) }

test "in big rooms where fewer changes may do, doing step 1 always leaves fewer steps" {
  set_time_limit(300s)
  proposal = rewiring.propose(with_notes(big_room(10), each(7, 4, 8, 9)))
  expect proposal.may_take_fewer
  var plan = copy proposal.plan
  while steps.change_count(plan) > 0 {
    next = rewiring.propose(reloaded(pressed(plan.setup, plan, 0))).plan
    expect steps.in_order(next).size < steps.in_order(plan).size
    expect met_count(next) == 19
    plan = next
  }

  expect planner.for_today(plan.setup).map(today => met_count(today.plan)) == 19
}

// With little effort, the search gives up in a small room as it does in a big one.
test "whichever step is done, fewer are left after a reload, however soon the search gives up" {
  set_time_limit(120s)
  (seed, effort) = (u32(each(0..150)), each(1, 2000, 1_000_000))
  first = rewiring.propose(with_notes(random_room(seed), seed), effort: effort).plan
  var plan = copy first, rng = random.new(seed)
  while plan.setup.has_notes() and steps.change_count(plan) > 0 {
    listed = steps.in_order(plan)
    var outcomes = List<Plan>()
    for index in 0..listed.size {
      if steps.awaited(listed, index) is not none { continue }
      setup = reloaded(pressed(plan.setup, plan, index))
      next = rewiring.propose(setup, effort: effort).plan
      expect not setup.has_notes() or steps.in_order(next).size < listed.size
      expect next.setup == setup and delivered(next) == delivered(first)
      expect setup.without_notes_or_goal() == first.setup.without_notes_or_goal()
      outcomes.push(next)
    }

    plan = outcomes[rng.below(outcomes.size)]
  }
}
