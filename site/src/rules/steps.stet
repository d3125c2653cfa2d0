// How to get from today's wiring to a plan's, one cable end at a time.
import ./gear { Cable, Direction, Socket }
import ./plan { Plan }

// A cable's steps are listed as its signal runs, from the output to the input.
const output_first: List<Direction> = [:output, :input]

// One thing for the owner to do: plug in, move or unplug one end of a cable.
// `cable` is a position in the setup's list. An end that's in no port is at none.
pub data Step { cable: Int, end: Direction, from: Socket?, to: Socket? }

// Where an end is left once a plan has been carried out.
fn destination(plan: Plan, cable: Cable, end: Direction) -> Socket? {
  if cable.pin(end) is some(pin) { return pin }
  if plan.links.first_where(link => link.cable == cable.id) is some(link) {
    return if end == :output { link.output } else { link.input }
  }

  socket = try cable.note(end)
  is_needed = plan.links.any(link => link.touches(socket))
    or plan.setup.cables.any(other => other.is_pinned_to(socket))
  if is_needed { none } else { socket }
}

// The cables, with each end noted where the steps leave it.
pub fn rewired(plan: Plan) -> List<Cable> {
  plan.setup.cables.map(cable => Cable {
    ..cable,
    output_note: destination(plan, cable, :output),
    input_note: destination(plan, cable, :input),
  })
}

// How many ends are plugged in, moved or unplugged.
pub fn change_count(plan: Plan) -> Int {
  plan.setup.cables.sum(
    cable => Direction.all.count(end => destination(plan, cable, end) != cable.note(end))
  )
}

// Where an end is once someone has followed these steps.
spec fn place_after(cables: [Cable], taken: [Step], at: Int, end: Direction) -> Socket? {
  last = taken.last() else {
    cable = try cables.get(at)
    return if end == :output { cable.output_note } else { cable.input_note }
  }

  if last.cable == at and last.end == end { return last.to }
  place_after(cables, taken[..taken.size - 1], at, end)
}

// Whether a step finds its end where it says, leaves it at any pin, and goes to an empty port.
spec fn is_safe(cables: [Cable], earlier: [Step], step: Step) -> Bool {
  cable = cables.get(step.cable) else return false
  pin = if step.end == :output { cable.output_pin } else { cable.input_pin }
  is_empty = every at in 0..cables.size {
    every end: Direction { place_after(cables, earlier, at, end) != step.to }
  }

  step.from == place_after(cables, earlier, step.cable, step.end)
    and (pin is none or step.from != pin)
    and (step.to is none or is_empty)
}

pub fn in_order(plan: Plan) -> List<Step> {
  spec today = plan.setup.cables
  claim every at in 0..result.size { is_safe(today, result[..at], result[at]) }
  claim every link in plan.links {
    any at in 0..today.size {
      today[at].id == link.cable
        and place_after(today, result, at, :output) == link.output
        and place_after(today, result, at, :input) == link.input
    }
  }

  // The button notes each end where the steps leave it.
  claim every at in 0..today.size {
    rewired(plan)[at].output_note == place_after(today, result, at, :output)
      and rewired(plan)[at].input_note == place_after(today, result, at, :input)
  }

  finished = rewired(plan)
  var cables = copy plan.setup.cables, taken = List<Step>()
  while next_step(cables, finished) is some(step) {
    invariant cables.size == today.size
    invariant every at in 0..today.size {
      every end: Direction { cables[at].note(end) == place_after(today, taken, at, end) }
    }

    invariant every at in 0..taken.size { is_safe(today, taken[..at], taken[at]) }

    cables[step.cable].set_note(step.end, step.to)
    taken.push(step)
  }

  taken
}

// The earlier step that has to empty a step's port first, if there's a plug in it today.
pub fn awaited(listed: [Step], at: Int) -> Int? {
  socket = try listed[at].to
  listed[..at].find_where(earlier => earlier.from == socket)
}

fn next_step(cables: [Cable], finished: [Cable]) -> Step? {
  require cables.size == finished.size
  claim if result is some(step) {
    0 <= step.cable < cables.size
      and step.from == cables[step.cable].note(step.end)
      and step.from != finished[step.cable].note(step.end)
      and not (step.to is some(socket) and cables.any(other => other.is_noted_in(socket)))
  } else {
    every at in 0..cables.size {
      cables[at].output_note == finished[at].output_note
        and cables[at].input_note == finished[at].input_note
    }
  }

  var waiting: Step? = none
  for at, cable in cables {
    for end in output_first {
      step = Step { cable: at, end, from: cable.note(end), to: finished[at].note(end) }
      if step.from == step.to { continue }
      is_full = step.to is some(socket) and cables.any(other => other.is_noted_in(socket))
      if not is_full { return step }
      if waiting is none { waiting = step }
    }
  }

  // No two ends are bound for one port, so if all of them wait, they do so in rings.
  first = try waiting
  if first.from is none { panic("an end in a ring is in a port") }
  Step { ..first, to: none }
}
