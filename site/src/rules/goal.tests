import ../search/rewiring
import ../search/rooms { random_room, with_notes }
import ./bench { den_with_a_trade }
import ./steps
import ./ticking { pressed, reloaded }

test "after a step, the changes are still as few as a fresh search finds, or the page says so" {
  set_time_limit(120s)
  seed = u32(each(0..150))

  // A hurried search leaves a goal that can be bettered.
  plan = rewiring.propose(with_notes(random_room(seed), seed), effort: 1).plan
  if steps.change_count(plan) == 0 { return }
  setup = pressed(plan.setup, plan, 0)
  (kept, fresh) = (rewiring.propose(setup), rewiring.propose(Setup { ..setup, goal: none }))
  expect steps.change_count(kept.plan) <= steps.change_count(fresh.plan)
    or (kept.may_take_fewer and steps.in_order(kept.plan).size < steps.in_order(fresh.plan).size)
}

fn den_with_a_goal() -> Setup {
  setup = den_with_a_trade()
  pressed(setup, rewiring.propose(setup).plan, 0)
}

test "the goal lasts through a file and an edit that changes nothing, but no other" {
  start = den_with_a_goal()
  changes: List<(edits.Edit, Bool)> = [
    (:replace_all(reloaded(start)), true),
    (:put_cable(start.cables[0]), true),
    (:unpin(0), true),
    (:remove_cable(0), false),
    (:remove_device(0), false),
    (:answer(:support(:cable(1), :uhd), :no), false),
    (:note_as_planned(rewiring.propose(start).plan), false),
  ]
  (change, is_kept) = each(changes)
  var setup = copy start
  edits.apply(edit setup, change)
  expect start.goal is not none and setup.goal == if is_kept { start.goal } else { none }
}

test "a file's goal is ignored if it breaks a rule, or gets a demand anything else" {
  var setup = den_with_a_goal()
  var goal = copy (setup.goal else panic("a step was done"))
  match each(0..5) {
    0 => goal.routes.truncate(1)
    1 => goal.routes[0].format = :hd
    2 => goal.links[0].cable = 9
    3 => goal.routes[0].hops.clear()
    else => setup.cables[0].carries.set(:uhd_120, :unknown)
  }

  expected = rewiring.propose(Setup { ..setup, goal: none }).plan
  plan = rewiring.propose(reloaded(Setup { ..setup, goal })).plan
  expect plan.links == expected.links and plan.routes == expected.routes
}

// The page would otherwise wait for ever for the plan of its own setup.
test "a file with a goal and no notes gets its plan" {
  setup = Setup { ..den_with_a_goal().without_notes_or_goal(), goal: den_with_a_goal().goal }
  expect rewiring.propose(setup).plan.setup == setup
}
