// Finds the blanks that are worth asking about, by planning the room again with a yes to each one.
// A bottleneck asks about the blanks on its path too, but can't see one that the plan goes around.
import ../rules/edits
import ../rules/formats { Format }
import ../rules/gear { Demand }
import ../rules/setup { Ability, Setup }
import ./planner { Proposal }
import ./scores

// A blank, and a demand that a yes to it would alone get met.
pub data Question { blank: Ability, demand: Demand }

// What a blank can be about.
pub type Topic = skills | formats

// A format that nothing asks for could only give a fallback.
fn Topic.abilities(self, setup: Setup) -> List<Ability> {
  match self {
    :skills => setup.devices.flat_map(
      device => device.possible_skills().map(skill => Ability.skill(device.id, skill))
    )
    :formats => Format.all
      .filter(format => setup.demands().any(demand => demand.format == format))
      .flat_map(format => setup.carriers().map(carrier => Ability.support(carrier, format)))
  }
}

pub fn ask(proposal: Proposal, topic: Topic) -> List<Question> {
  plan = proposal.plan
  now = scores.of_plan(plan)
  var found = List<Question>()
  blanks = topic.abilities(plan.setup).filter(it => plan.setup.answer_on(it) == :unknown)
  if blanks.is_empty() or now.all(is_met => is_met) { return found }

  // If they do nothing together, none does anything alone. But so many yeses can be what makes the
  // search give up.
  together = planner.propose(with_yes(plan.setup, blanks), with_fallbacks: false)
  is_decided = together.undecided.all(demand => proposal.undecided.has(demand))
  if is_decided and scores.of_plan(together.plan) == now { return found }

  for blank in blanks {
    answered = with_yes(copy plan.setup, [blank])
    if scores.by_full_search(answered) <= now { continue }
    gains = scores.gained(plan, planner.propose(answered).plan)
    found += gains.map(demand => Question { blank, demand })
  }

  found
}

fn with_yes(take setup: Setup, blanks: [Ability]) -> Setup {
  var answered = setup
  for blank in blanks { edits.apply(edit answered, :answer(blank, :yes)) }
  answered
}
