// Finds the wiring that's nearest to today's, of those that get each demand just what it would get
// without notes.
import ../rules/gear { Demand }
import ../rules/goal { goal_plan }
import ../rules/plan { Plan, gets_the_same }
import ../rules/routes { Route }
import ../rules/setup { Setup }
import ../rules/steps
import ../rules/wiring { Link }
import ./allowance { Allowance }
import ./assembly
import ./network { Network, Wish, wish_for }
import ./patch { Patch }
import ./planner { Proposal }
import ./solver
import ./tally { Need, Tally }
import ./ways { Way }

// How many moves to try for one limit on the changes before giving up on it.
const usual_effort = 1_000_000

pub fn propose(setup: Setup, effort: Int = usual_effort) -> Proposal {
  // Notes never change what the plan gets any demand.
  claim every demand: Demand {
    result.plan.route(demand)?.format
      == planner.propose(setup.without_notes_or_goal()).plan.route(demand)?.format
  }

  // The goal never gives way to a plan with more steps.
  claim if goal_plan(setup, planner.propose(setup.without_notes_or_goal()).plan.routes)
      is some(goal) {
    steps.in_order(result.plan).size <= steps.in_order(goal).size
  }

  afresh = planner.propose(setup.without_notes_or_goal())
  if not setup.has_notes() and setup.goal is none { return afresh }
  routes = afresh.plan.routes
  rewirer = Rewirer(setup, routes)
  goal = goal_plan(setup, routes)
  (ways, gave_up) = rewirer.nearest(rewirer.ways_of(goal?.routes else routes), effort)
  nearest = rewirer.plan(setup, routes, ways)
  plan = if goal is some(kept) and not is_shortcut(nearest, kept) { kept } else { nearest }
  passed_over_fewer = steps.change_count(plan) != steps.change_count(nearest)
  Proposal { ..afresh, plan, may_take_fewer: gave_up or passed_over_fewer }
}

// Fewer changes can take more steps, since each ring takes one of its own.
fn is_shortcut(other: Plan, goal: Plan) -> Bool {
  steps.change_count(other) < steps.change_count(goal)
    and steps.in_order(other).size <= steps.in_order(goal).size
}

// There's a wish for each route of the plan without notes.
type Rewirer { network: Network, bare: Patch, tally: Tally, wishes: List<Wish> }

fn Rewirer.new(setup: Setup, routes: [Route]) -> Rewirer {
  network = Network(setup)
  wishes = routes.map(it => wish_for(setup, it.demand, it.format) else panic("it was granted"))
  Rewirer { bare: Patch(setup, network), tally: Tally(setup, network), network, wishes }
}

fn Rewirer.ways_of(self, routes: [Route]) -> List<Way> {
  routes.map(route => route.hops.map(hop => @network.move_for(hop)))
}

// Improves on a way for each wish, and says whether it gave up, so that fewer changes may do.
fn Rewirer.nearest(self, take known: List<Way>, effort: Int) -> (List<Way>, Bool) {
  var best = known, allowance = Allowance(@tally, @network, @wishes)

  // Most rooms take few changes, and a low limit makes for a short search.
  while allowance.limit < @changes(best) {
    match @solve(allowance, effort) {
      :found(ways) => return (ways, false)
      :impossible => allowance.limit += 1
      :gave_up => break
    }
  }

  // Failing that, it comes down from above as far as it can.
  fewest_possible = allowance.limit
  while fewest_possible < @changes(best) {
    allowance.limit = @changes(best) - 1
    match @solve(allowance, effort) {
      :found(ways) => best = ways
      :impossible => break
      :gave_up => return (best, true)
    }
  }

  (best, false)
}

fn Rewirer.solve(self, allowance: Allowance, effort: Int) -> solver.Outcome {
  solver.solve(@network, @bare.limited(@network, allowance), @wishes, effort)
}

fn Rewirer.needs(self, ways: [Way]) -> List<Need> {
  assembly.wired(@network, @bare, @wishes, ways).needs()
}

fn Rewirer.changes(self, ways: [Way]) -> Int { @tally.choose(@network, @needs(ways)).changes }

// The links that these ways need, with the cables that take the fewest changes.
fn Rewirer.links(self, setup: Setup, ways: [Way]) -> List<Link> {
  needs = @needs(ways)
  var links = List<Link>()
  for index, cable in @tally.choose(@network, needs).cables {
    move = @network.moves[needs[index].move]
    (output, input) = (@network.jacks[move.output].socket, @network.jacks[move.input].socket)
    links.push(Link { cable: setup.cables[cable].id, output, input })
  }

  links
}

// The same promises as `routes`, kept along these ways.
fn Rewirer.plan(self, setup: Setup, routes: [Route], ways: [Way]) -> Plan {
  claim gets_the_same(result, routes)

  promises = routes.map(route => route.promise())
  assembly.checked_plan(setup, @network, @links(setup, ways), promises, ways)
}
