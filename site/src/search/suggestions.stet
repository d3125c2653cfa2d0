// Finds the single parts that would help, by planning the room again with each one.
import ../rules/formats { Connector }
import ../rules/gear { Demand, Port, Socket }
import ../rules/plan { Plan }
import ../rules/setup { Setup }
import ../rules/shop { Gadget, Part, with_part }
import ../rules/steps
import ./rewiring
import ./scores { Score }

// A part can have losses, when an important demand that it makes possible takes another's port.
// Each loss has the format that plays now, which may be a fallback.
// If there are notes, `changes` is how many it would take in all, from today's wiring.
pub data Suggestion {
  part: Part,
  gains: List<Demand>,
  losses: List<Demand>,
  changes: Int? = none,
  may_take_fewer: Bool = false,
}

// The parts that help most come first, and then the simplest.
pub fn suggest(plan: Plan) -> List<Suggestion> {
  demands = plan.setup.demands()
  now = scores.of_plan(plan)
  var found = List<Suggestion>()
  if now.all(is_met => is_met) { return found }

  kits = Gadget.all.filter_map(gadget => kit_for(plan.setup, now, gadget))
  for part in cables_to_try(plan.setup) + kits {
    grown = with_part(copy plan.setup, part)
    if scores.by_full_search(grown) <= now { continue }

    // This is the same search that adding the part would run, so what's reported comes true.
    trial = rewiring.propose(grown)
    found.push(Suggestion {
      part,
      gains: scores.gained(plan, trial.plan),
      losses: demands.filter_map(demand => loss(plan, trial.plan, demand)),
      changes: if grown.has_notes() { steps.change_count(trial.plan) } else { none },
      may_take_fewer: trial.may_take_fewer,
    })
  }

  // As in the planner, a fallback only breaks a tie.
  found.sorted_by(suggestion => {
    unmet = suggestion.losses.count(lost => demands.has(lost))
    (unmet - suggestion.gains.size, unmet, suggestion.losses.size)
  })
}

fn loss(before: Plan, after: Plan, demand: Demand) -> Demand? {
  format = try before.route(demand)?.format
  if after.route(demand) is some(route) and not route.format.is_humbler_than(format) { return none }
  Demand { ..demand, format }
}

fn cables_to_try(setup: Setup) -> List<Part> {
  var parts = Connector.all.map(connector => Part.cable(connector))
  far = unreached_ports(setup)
  for (socket, port) in far {
    parts.push(:long_cable(port.connector, [socket]))
    if port.direction != :output { continue }
    for (end, other) in far {
      if end.device == socket.device or other.direction != :input { continue }
      if other.connector == port.connector {
        parts.push(:long_cable(port.connector, [socket, end]))
      }
    }
  }

  parts
}

fn unreached_ports(setup: Setup) -> List<(Socket, Port)> {
  var found = List<(Socket, Port)>()
  for device in setup.devices.filter(device => device.is_out_of_reach) {
    for port in device.ports {
      socket = device.socket(port)
      if not setup.cables.any(cable => cable.is_pinned_to(socket)) { found.push((socket, port)) }
    }
  }

  found
}

// A gadget with just the new leads that it needs, or none if the gadget itself wouldn't better the
// score `now`. It has to scale only if it gains something by that. Choosing the leads takes dozens
// of trials, so each gets a short search.
fn kit_for(setup: Setup, now: Score, gadget: Gadget) -> Part? {
  var leads = gadget.ports().map(port => port.connector)
  scaled = scores.by_short_search(with_part(setup, :gadget(gadget, leads, true)))
  if scaled <= now { return none }

  // The short search may miss a way to do without scaling, so the full one has the last word.
  plain_room = with_part(setup, :gadget(gadget, leads, false))
  var plain = scores.by_short_search(plain_room)
  if gains_only_by_scaling(now, scaled, plain) { plain = scores.by_full_search(plain_room) }
  must_scale = gains_only_by_scaling(now, scaled, plain)
  best = if must_scale { scaled } else { plain }

  for connector in Connector.all {
    while leads.find(connector) is some(position) {
      fewer = leads[..position] + leads[position + 1..]
      trial = with_part(copy setup, :gadget(gadget, fewer, must_scale))
      if scores.by_short_search(trial) < best { break }
      leads = fewer
    }
  }

  var leads_alone = setup
  for connector in leads { leads_alone = with_part(leads_alone, :cable(connector)) }
  if scores.by_full_search(leads_alone) >= best { return none }
  :gadget(gadget, leads, must_scale)
}

// Whether a demand that's unmet now is met with a gadget that scales, but not with a plain one.
fn gains_only_by_scaling(now: Score, scaled: Score, plain: Score) -> Bool {
  for at, is_met in now {
    if scaled[at] and not is_met and not plain[at] { return true }
  }

  false
}
