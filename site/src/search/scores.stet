// How a part or an answer is judged: by which demands are met once the room is planned with it.
import ../rules/gear { Demand }
import ../rules/plan { Plan }
import ../rules/setup { Setup }
import ./planner

// Whether each demand is met, with the most important first. So the greater of two scores is the
// one that the planner would choose, even if it meets fewer demands.
pub type Score = List<Bool>

pub fn of_plan(plan: Plan) -> Score { plan.setup.demands().map(demand => plan.meets(demand)) }

// The score that the page would show for a setup.
pub fn by_full_search(setup: Setup) -> Score {
  of_plan(planner.propose(setup, with_fallbacks: false).plan)
}

// This is enough in a room of the usual size, and keeps dozens of trials in a huge one from taking
// minutes.
const short_effort = 100_000

// The same, unless the search gives up sooner.
pub fn by_short_search(setup: Setup) -> Score {
  of_plan(planner.propose(setup, effort: short_effort, with_fallbacks: false).plan)
}

pub fn gained(before: Plan, after: Plan) -> List<Demand> {
  before.setup.demands().filter(demand => after.meets(demand) and not before.meets(demand))
}
