// The changes that can be made to a setup. Each ends with a tidying, which leaves it consistent.
import ./file_check { is_consistent, with_clear_names }
import ./formats { Answer, Format }
import ./gear { Activity, Cable, Device, Direction, Port, Socket }
import ./goal { goal_after }
import ./plan { Plan }
import ./setup { Ability, Carrier, Setup, unsaved }
import ./shop { Part }
import ./steps
import ./tidying { has_one_plug_per_port, is_tidy, tidy, without_bad_notes, without_bad_pins }
import ./wiring { Link }

pub type Edit =
  | replace_all(Setup)
  | put_device(Device)
  | put_cable(Cable)
  | put_activity(Activity)
  | remove_device(Int)
  | remove_cable(Int)
  | remove_activity(Int)
  | move_activity(id: Int, before: Int?)
  | add_part(Part)
  | pin(Link)
  | unpin(cable: Int)
  | pin_far_end(cable: Int, Direction, Socket)
  | answer(Ability, Answer)
  | note_as_planned(Plan)
  | note_step(Plan, steps.Step)

pub fn apply(edit setup: Setup, change: Edit) {
  claim has_one_plug_per_port(setup)

  // "Done" changes only notes and the goal, so no pin, and nothing that decides what a demand gets.
  claim if change is :note_step(_, _) and is_consistent(old setup) {
    identical(setup.without_notes_or_goal(), (old setup).without_notes_or_goal())
  }

  // It notes its own end, if the plan is up to date and the port is free, and leaves every other.
  claim if change is :note_step(plan, step) and is_consistent(old setup) {
    if plan.setup == old setup { has_followed(old setup, step, setup) } else { setup == old setup }
  }

  previous = copy setup
  match change {
    :replace_all(other) => setup = with_clear_names(other)
    :put_device(device) => {
      id = real_id(setup, device.id)
      put(edit setup.devices, Device { ..device, id }, other => other.id == id)
    }
    :put_cable(cable) => put_cable(edit setup, Cable { ..cable, id: real_id(setup, cable.id) })
    :put_activity(activity) => {
      id = real_id(setup, activity.id)
      put(edit setup.activities, Activity { ..activity, id }, other => other.id == id)
    }
    :remove_device(id) => setup.devices.retain(device => device.id != id)
    :remove_cable(id) => setup.cables.retain(cable => cable.id != id)
    :remove_activity(id) => setup.activities.retain(activity => activity.id != id)
    :move_activity(id, before) => move_activity(edit setup.activities, id, before)
    :add_part(part) => setup = shop.with_part(setup, part)
    :pin(link) => pin(edit setup, link)
    :unpin(id) => unpin(edit setup, id)
    :pin_far_end(id, end, socket) => pin_far_end(edit setup, id, end, socket)
    :answer(ability, answer) => set_answer(edit setup, ability, answer)
    // The plan may be out of date, if only by another tab's change that hasn't been heard of.
    :note_as_planned(plan) => if plan.setup == setup { setup.cables = steps.rewired(plan) }
    :note_step(plan, step) => if plan.setup == setup { note_step(edit setup, step) }
  }

  tidy(edit setup)
  setup.goal = goal_after(change, previous, setup)
}

fn real_id(setup: Setup, id: Int) -> Int {
  if id == unsaved { setup.fresh_id() } else { id }
}

fn put<T>(edit items: List<T>, take item: T, is_same: fn(T) -> Bool) {
  if items.find_where(is_same) is some(position) {
    items[position] = item
  } else {
    items.push(item)
  }
}

// A pin or a note that's already in a port outranks a new one.
fn put_cable(edit setup: Setup, cable: Cable) {
  fitted = without_bad_notes(setup, without_bad_pins(setup, cable))
  put(edit setup.cables, fitted, other => other.id == cable.id)
}

fn move_activity(edit activities: List<Activity>, id: Int, before: Int?) {
  from = activities.find_where(activity => activity.id == id) else return
  moved = activities.remove(from)
  to = activities.find_where(activity => activity.id == before) else activities.size
  activities.insert(to, moved)
}

fn pin(edit setup: Setup, link: Link) {
  cable = setup.cable(link.cable) else return
  put_cable(edit setup, with_both_pins(cable, link))
}

// The button may have been drawn for an older plan, so a pin that's there outranks the link.
fn with_both_pins(cable: Cable, link: Link) -> Cable {
  match (cable.output_pin, cable.input_pin) {
    (none, none) => Cable { ..cable, output_pin: link.output, input_pin: link.input }
    (none, _) => Cable { ..cable, output_pin: link.output, buried_end: :input }
    (_, none) => Cable { ..cable, input_pin: link.input, buried_end: :output }
    else => cable
  }
}

fn unpin(edit setup: Setup, id: Int) {
  cable = setup.cable(id) else return
  put_cable(edit setup, unpinned(setup, cable))
}

// A buried end stays. So does the only end that's out of reach, since a loose cable couldn't get
// back there. A second press, before the button is redrawn, frees nothing more.
fn unpinned(setup: Setup, cable: Cable) -> Cable {
  link = wiring.pinned_link(cable) else return cable
  is_output_far = setup.device(link.output.device)?.is_out_of_reach == true
  is_input_far = setup.device(link.input.device)?.is_out_of_reach == true
  match (cable.buried_end, is_output_far, is_input_far) {
    (some(:output), _, _) | (none, true, false) => Cable { ..cable, input_pin: none }
    (some(:input), _, _) | (none, false, true) => Cable { ..cable, output_pin: none }
    else => Cable { ..cable, output_pin: none, input_pin: none }
  }
}

pub proof fn a_buried_end_outlasts_pinning_and_unpinning_the_other(
  setup: Setup,
  cable: Cable,
  link: Link,
) {
  spec after = unpinned(setup, with_both_pins(cable, link))
  claim if (cable.output_pin is none) != (cable.input_pin is none) {
    after.output_pin == cable.output_pin and after.input_pin == cable.input_pin
  }
}

// The offer may have lapsed since it was drawn.
fn pin_far_end(edit setup: Setup, id: Int, end: Direction, socket: Socket) {
  var cable = copy (setup.cable(id) else return)
  if setup.far_end(cable, end) != socket { return }
  cable.set_pin(end, socket)
  put_cable(edit setup, cable)
}

fn set_answer(edit setup: Setup, ability: Ability, answer: Answer) {
  match ability {
    :support(carrier, format) => {
      if edit capabilities_of(edit setup, carrier) is some(stated) { stated.set(format, answer) }
    }
    :skill(id, skill) => {
      if edit device_in(edit setup, id) is some(device) { device.set_skill(skill, answer) }
    }
  }
}

fn capabilities_of(setup: Setup, carrier: Carrier) -> edit formats.Capabilities? {
  match carrier {
    :sender(id) => (try device_in(edit setup, id)).sends
    :destination(id) => (try device_in(edit setup, id)).plays
    :port(socket) => (try port_in(edit setup, socket)).carries
    :return_channel(socket) => try (try port_in(edit setup, socket)).return_channel
    :cable(id) => (try setup.cables.first_where(cable => cable.id == id)).carries
  }
}

fn device_in(setup: Setup, id: Int) -> edit Device? {
  setup.devices.first_where(device => device.id == id)
}

fn port_in(setup: Setup, socket: Socket) -> edit Port? {
  (try device_in(edit setup, socket.device)).ports.first_where(port => port.id == socket.port)
}

// A step that's taken out of turn may find its port still full, and then it has to wait.
fn note_step(edit setup: Setup, step: steps.Step) {
  claim if is_tidy(old setup) { is_tidy(setup) }
  claim identical(setup.without_notes_or_goal(), (old setup).without_notes_or_goal())
  claim has_followed(old setup, step, setup)

  if step.to is some(socket) and not setup.may_note(setup.cables[step.cable], step.end, socket) {
    return
  }

  setup.cables[step.cable].set_note(step.end, step.to)
}

// Whether a step's end is noted where the step leaves it, if that's free, and no other has moved.
spec fn has_followed(before: Setup, step: steps.Step, after: Setup) -> Bool {
  every at, cable in before.cables {
    every end: Direction {
      is_free = not (step.to is some(socket) and not before.may_note(cable, end, socket))
      is_moved = at == step.cable and end == step.end and is_free
      after.cables.get(at)?.note(end) == (if is_moved { step.to } else { cable.note(end) })
    }
  }
}
