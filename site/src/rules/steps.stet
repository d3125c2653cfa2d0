// How to get from today's wiring to a plan's, one cable end at a time.
import ./gear { Cable, Direction, Socket }
import ./plan { Plan }

const both_ends: List<Direction> = [:output, :input]

// `cable` is a position in the setup's list. An end that's in no port is at none.
pub data Step { cable: Int, end: Direction, from: Socket?, to: Socket? }

// Where an end is left once a plan has been carried out.
fn destination(plan: Plan, cable: Cable, end: Direction) -> Socket? {
  if plan.links.first_where(link => link.cable == cable.id) is some(link) {
    return if end == :output { link.output } else { link.input }
  }

  if cable.pin(end) is some(pin) { return pin }
  socket = try cable.note(end)
  is_needed = plan.links.any(link => link.touches(socket))
    or plan.setup.cables.any(other => other.is_pinned_to(socket))
  if is_needed { none } else { socket }
}

// The cables, with each end noted where the steps leave it.
pub fn rewired(plan: Plan) -> List<Cable> {
  plan.setup.cables.map(cable => Cable {
    ..cable,
    output_note: destination(plan, cable, :output),
    input_note: destination(plan, cable, :input),
  })
}

// How many ends are plugged in, moved or unplugged.
pub fn change_count(plan: Plan) -> Int {
  plan.setup.cables.sum(
    cable => both_ends.count(end => destination(plan, cable, end) != cable.note(end))
  )
}

pub fn in_order(plan: Plan) -> List<Step> {
  goal = rewired(plan)
  var cables = copy plan.setup.cables, taken = List<Step>()
  while next_step(cables, goal) is some(step) {
    cables[step.cable].set_note(step.end, step.to)
    taken.push(step)
  }

  taken
}

fn next_step(cables: [Cable], goal: [Cable]) -> Step? {
  var waiting: Step? = none
  for at, cable in cables {
    for end in both_ends {
      step = Step { cable: at, end, from: cable.note(end), to: goal[at].note(end) }
      if step.from == step.to { continue }
      is_full = step.to is some(socket) and cables.any(other => other.is_noted_in(socket))
      if not is_full { return step }
      if waiting is none { waiting = step }
    }
  }

  // No two ends are bound for one port, so if all of them wait, they do so in rings.
  first = try waiting
  if first.from is none { panic("an end in a ring is in a port") }
  Step { ..first, to: none }
}
