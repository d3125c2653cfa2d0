import ../rules/formats { Format }
import ../rules/steps
import ./rooms { random_room, with_notes }

fn delivered(plan: Plan) -> List<Format?> {
  plan.setup.demands().map(demand => plan.route(demand)?.format)
}

test "notes change nothing that a demand gets, and the search counts changes as the steps do" {
  set_time_limit(120s)
  seed = u32(each(0..200))
  setup = with_notes(random_room(seed), seed)
  afresh = planner.propose(random_room(seed)).plan
  plan = propose(setup).plan
  expect plan.setup == setup and delivered(plan) == delivered(afresh)

  rewirer = Rewirer(setup, plan.routes)
  ways = plan.routes.map(route => route.hops.map(hop => rewirer.network.move_for(hop)))
  choice = rewirer.tally.choose(rewirer.network, rewirer.wired(ways).needs())
  expect choice.changes == steps.change_count(plan)
}
