// A setup from a file or from storage hasn't been through the forms or the edits. This says whether
// to accept it, and mends a file's names.
import ./gear { Activity }
import ./names { told_apart }
import ./setup { Setup, unsaved }
import ./tidying { has_one_plug_per_port, is_tidy, tidy }

// Whether a setup is fit to plan.
pub fn is_consistent(setup: Setup) -> Bool {
  claim if result { has_one_plug_per_port(setup) and is_tidy(setup) }

  var tidied = copy setup
  tidy(edit tidied)
  tidied == setup
    and are_distinct(setup.devices.map(device => device.id))
    and are_distinct(setup.cables.map(cable => cable.id))
    and are_distinct(setup.activities.map(activity => activity.id))
    and setup.devices.all(device => are_distinct(device.ports.map(port => port.id)))
    and setup.activities.all(is_sensible)
}

fn is_sensible(activity: Activity) -> Bool {
  activity.picture.medium == :picture
    and activity.sound.medium == :sound
    and are_distinct(activity.screens)
    and are_distinct(activity.speakers)
}

fn are_distinct(ids: [Int]) -> Bool { Set.of(ids).size == ids.size and not ids.has(unsaved) }

// Fills in the names that are missing, and numbers those that read the same.
pub fn with_clear_names(take given: Setup) -> Setup {
  var setup = given
  for at, name in told_apart(setup.devices.map(it => it.name)) { setup.devices[at].name = name }
  for at, name in told_apart(setup.cables.map(it => it.name)) { setup.cables[at].name = name }
  for at, name in told_apart(setup.activities.map(it => it.name)) {
    setup.activities[at].name = name
  }

  for edit device in setup.devices {
    for at, name in told_apart(device.ports.map(it => it.name)) { device.ports[at].name = name }
  }

  setup
}
