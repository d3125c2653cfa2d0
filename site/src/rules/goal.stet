// The goal is the plan whose steps are being ticked off. "Done" saves it with the setup, since a
// fresh search after each step could turn to another wiring, and the steps might never end.
import json { Json }
import ./edits { Edit }
import ./plan { Plan, gets_the_same }
import ./routes { Route }
import ./setup { Setup }
import ./wiring { Link }

// A plan as it's saved. It may come from a file, so it has to pass the check again.
pub data Goal is Json { links: List<Link>, routes: List<Route> }

// "Done" sets the goal while there are notes to go on from, and a file brings its own. Any other
// change drops it, so that the steps are worked out afresh.
pub fn goal_after(change: Edit, before: Setup, after: Setup) -> Goal? {
  if after == before { return before.goal }
  match change {
    :note_step(plan, _) if after.has_notes() => Goal { links: plan.links, routes: plan.routes }
    :replace_all(file) => file.goal
    else => none
  }
}

// The setup's goal as a plan, if it passes the check and makes the same promises as `routes`.
pub fn goal_plan(setup: Setup, routes: [Route]) -> Plan? {
  claim if result is some(plan) { gets_the_same(plan, routes) }

  goal = try setup.goal
  if goal.routes.map(it => it.promise()) != routes.map(it => it.promise()) { return none }
  Plan.checked(setup, goal.links, goal.routes)
}
