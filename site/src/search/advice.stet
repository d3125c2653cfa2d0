// Finds the single parts and answers that would help, by planning the room again with each one.
import ../rules/edits
import ../rules/formats { Connector, Format }
import ../rules/gear { Demand, Port, Socket }
import ../rules/plan { Plan }
import ../rules/setup { Ability, Setup }
import ../rules/shop { Gadget, Part, with_part }
import ../rules/steps
import ./planner { Proposal }
import ./rewiring

// Choosing the gadgets' leads takes dozens of trials, so each gets a short search. That's enough in
// a room of the usual size, and keeps a huge one from taking minutes.
const screening_effort = 100_000

// A part can have losses, when an important demand that it makes possible takes another's port.
// Each loss has the format that plays now, which may be a fallback.
// If there are notes, `changes` is how many it would take in all, from today's wiring.
pub data Advice {
  part: Part,
  gains: List<Demand>,
  losses: List<Demand>,
  changes: Int? = none,
  may_take_fewer: Bool = false,
}

// The parts that help most come first, and then the simplest.
pub fn advise(plan: Plan) -> List<Advice> {
  demands = plan.setup.demands()
  var found = List<Advice>()
  if demands.all(demand => plan.meets(demand)) { return found }

  for part in cables_to_try(plan.setup) + Gadget.all.filter_map(gadget => kit_for(plan, gadget)) {
    grown = with_part(copy plan.setup, part)
    if not is_better(plan, grown) { continue }

    // This is the same search that adding the part would run, so what's reported comes true.
    trial = rewiring.propose(grown)
    found.push(Advice {
      part,
      gains: gained(plan, trial.plan),
      losses: demands.filter_map(demand => loss(plan, trial.plan, demand)),
      changes: if grown.has_notes() { steps.change_count(trial.plan) } else { none },
      may_take_fewer: trial.may_take_fewer,
    })
  }

  // As in the planner, a fallback only breaks a tie.
  found.sorted_by(advice => {
    unmet = advice.losses.count(lost => demands.has(lost))
    (unmet - advice.gains.size, unmet, advice.losses.size)
  })
}

// A blank, and a demand that a yes to it would alone get met.
pub data Prospect { blank: Ability, demand: Demand }

// What a blank can be about.
pub type Topic = skills | formats

// A format that nothing asks for could only give a fallback.
fn Topic.abilities(self, setup: Setup) -> List<Ability> {
  match self {
    :skills => setup.devices.flat_map(
      device => device.possible_skills().map(skill => Ability.skill(device.id, skill))
    )
    :formats => Format.all
      .filter(format => setup.demands().any(demand => demand.format == format))
      .flat_map(format => setup.carriers().map(carrier => Ability.support(carrier, format)))
  }
}

// A bottleneck leaves the wiring as it is, so it can't see a blank that the plan goes around.
pub fn prospects(proposal: Proposal, topic: Topic) -> List<Prospect> {
  plan = proposal.plan
  var found = List<Prospect>()
  blanks = topic.abilities(plan.setup).filter(it => plan.setup.answer_on(it) == :unknown)
  if blanks.is_empty() or score(plan).all(is_met => is_met) { return found }

  // If they do nothing together, none does anything alone. But so many yeses can be what makes the
  // search give up.
  together = planner.propose(with_yes(plan.setup, blanks), with_fallbacks: false)
  is_decided = together.undecided.all(demand => proposal.undecided.has(demand))
  if is_decided and score(together.plan) == score(plan) { return found }

  for blank in blanks {
    answered = with_yes(copy plan.setup, [blank])
    if not is_better(plan, answered) { continue }
    found += gained(plan, planner.propose(answered).plan).map(demand => Prospect { blank, demand })
  }

  found
}

fn with_yes(take setup: Setup, blanks: [Ability]) -> Setup {
  var answered = setup
  for blank in blanks { edits.apply(edit answered, :answer(blank, :yes)) }
  answered
}

fn gained(before: Plan, after: Plan) -> List<Demand> {
  before.setup.demands().filter(demand => after.meets(demand) and not before.meets(demand))
}

fn loss(before: Plan, after: Plan, demand: Demand) -> Demand? {
  format = try before.route(demand)?.format
  if after.route(demand) is some(route) and not route.format.is_humbler_than(format) { return none }
  Demand { ..demand, format }
}

fn is_better(plan: Plan, changed: Setup) -> Bool { full_score(changed) > score(plan) }

fn full_score(setup: Setup) -> List<Bool> {
  score(planner.propose(setup, with_fallbacks: false).plan)
}

fn quick_score(setup: Setup) -> List<Bool> {
  score(planner.propose(setup, effort: screening_effort, with_fallbacks: false).plan)
}

// Scores compare as the planner does, with the most important demand first.
fn score(plan: Plan) -> List<Bool> { plan.setup.demands().map(demand => plan.meets(demand)) }

fn cables_to_try(setup: Setup) -> List<Part> {
  var parts = Connector.all.map(connector => Part.cable(connector))
  far = unreached_ports(setup)
  for (socket, port) in far {
    parts.push(:long_cable(port.connector, [socket]))
    if port.direction != :output { continue }
    for (end, other) in far {
      if end.device == socket.device or other.direction != :input { continue }
      if other.connector == port.connector {
        parts.push(:long_cable(port.connector, [socket, end]))
      }
    }
  }

  parts
}

fn unreached_ports(setup: Setup) -> List<(Socket, Port)> {
  var found = List<(Socket, Port)>()
  for device in setup.devices.filter(device => device.is_out_of_reach) {
    for port in device.ports {
      socket = device.socket(port)
      if not setup.cables.any(cable => cable.is_pinned_to(socket)) { found.push((socket, port)) }
    }
  }

  found
}

// A gadget with just the new leads that it needs, or none if the gadget itself does no good. It has
// to scale only if it gains something by that.
fn kit_for(plan: Plan, gadget: Gadget) -> Part? {
  var leads = gadget.ports().map(port => port.connector)
  var best = quick_score(with_part(plan.setup, :gadget(gadget, leads, true)))
  if best <= score(plan) { return none }

  // The short search may miss a way to do without scaling, so the long one has the last word.
  plain = with_part(plan.setup, :gadget(gadget, leads, false))
  var plain_best = quick_score(plain)
  if misses_a_gain(plan, best, plain_best) { plain_best = full_score(plain) }
  must_scale = misses_a_gain(plan, best, plain_best)
  if not must_scale { best = plain_best }

  for connector in Connector.all {
    while leads.find(connector) is some(position) {
      fewer = leads[..position] + leads[position + 1..]
      if quick_score(with_part(copy plan.setup, :gadget(gadget, fewer, must_scale))) < best {
        break
      }

      leads = fewer
    }
  }

  var leads_alone = plan.setup
  for connector in leads { leads_alone = with_part(leads_alone, :cable(connector)) }
  if full_score(leads_alone) >= best { return none }
  :gadget(gadget, leads, must_scale)
}

// Whether one score meets a demand that neither the plan nor another score does.
fn misses_a_gain(plan: Plan, better: [Bool], other: [Bool]) -> Bool {
  for at, is_met in score(plan) {
    if better[at] and not is_met and not other[at] { return true }
  }

  false
}
