// Drops what no longer fits after an edit, so that no pin, note or activity refers to something
// that has gone.
import ./gear { Activity, Cable, Device, Direction, Socket }
import ./setup { Setup }
import ./wiring

// Whether no port has two cables in it today, or both ends of one.
pub spec fn has_one_plug_per_port(setup: Setup) -> Bool {
  every a in setup.cables {
    every b in setup.cables {
      (a.output_note is none or a.output_note != b.input_note)
        and (a.id == b.id or a.output_note is none or a.output_note != b.output_note)
        and (a.id == b.id or a.input_note is none or a.input_note != b.input_note)
    }
  }
}

// Whether tidying has nothing to drop.
pub spec fn is_tidy(setup: Setup) -> Bool {
  setup.cables.all(it => without_bad_pins(setup, it) == it and without_bad_notes(setup, it) == it)
    and with_known_devices(setup.activities, setup.devices) == setup.activities
}

pub fn tidy(edit setup: Setup) {
  claim has_one_plug_per_port(setup)
  claim if is_tidy(old setup) { identical(setup, old setup) }
  claim if setup == old setup { is_tidy(old setup) }

  setup.cables = setup.cables.map(cable => without_bad_pins(setup, cable))
  setup.cables = setup.cables.map(cable => without_bad_notes(setup, cable))
  setup.activities = with_known_devices(setup.activities, setup.devices)
}

pub fn without_bad_pins(setup: Setup, cable: Cable) -> Cable {
  var fitted = cable
  for end in Direction.all {
    if cable.pin(end) is some(socket) and not setup.may_plug(cable, end, socket) {
      fitted.set_pin(end, none)
    }
  }

  if wiring.pinned_link(fitted) is none { fitted.buried_end = none }
  fitted
}

pub fn without_bad_notes(setup: Setup, cable: Cable) -> Cable {
  Cable {
    ..cable,
    output_note: fitting_note(setup, cable, :output),
    input_note: fitting_note(setup, cable, :input),
  }
}

fn fitting_note(setup: Setup, cable: Cable, end: Direction) -> Socket? {
  socket = try cable.note(end)
  if setup.may_note(cable, end, socket) { socket } else { none }
}

fn with_known_devices(activities: [Activity], devices: [Device]) -> List<Activity> {
  ids = devices.map(device => device.id)
  var kept: List<Activity> = copy activities
  for edit activity in kept {
    activity.screens.retain(id => ids.has(id))
    activity.speakers.retain(id => ids.has(id))
  }

  kept.filter(activity => ids.has(activity.source) and not activity.demands().is_empty())
}
