import random
import ./bench { at, den, device }
import ./edits { after, room }

test "a file can't have two cables in one port today, or one in a port that it doesn't fit" {
  var setup = den()
  expect is_consistent(setup)
  match each(0..3) {
    0 => setup.cables[2].input_note = at(2, 0)
    1 => setup.cables[0].input_note = at(2, 9)
    else => setup.cables[0].input_note = at(0, 0)
  }

  expect not is_consistent(setup)
}

test "a repeated id, a stray pin and a sound for a picture are inconsistent" {
  var twins = room(), stray = room(), muddled = room()
  twins.cables[1].id = 0
  stray.cables[2].input_pin = at(1, 0)
  muddled.activities[0].picture = :stereo
  expect [twins, stray, muddled].all(setup => not is_consistent(setup))
}

test "a file is inconsistent if any id is repeated or unknown, or a picture is given as a sound" {
  var setup = room()
  expect is_consistent(setup)
  match each(0..10) {
    0 => setup.devices.push(device(2, :receiver))
    1 => setup.devices[1].ports[1].id = 0
    2 => setup.activities[1].id = 0
    3 => setup.cables[0].id = unsaved
    4 => setup.activities[0].sound = :hd
    5 => setup.activities[0].screens.push(1)
    6 => setup.activities[0].speakers.push(2)
    7 => setup.activities[0].screens.push(9)
    8 => setup.activities[0].speakers.push(9)
    else => setup.activities[0].source = 9
  }

  expect not is_consistent(setup)
}

// Each name is followed by how a reader would say it.
const spellings: List<(Text, Text)> = [
  ("In", "in"), ("in ", "in"), ("In 2", "in 2"), (" In  2", "in 2"), ("In\u{a0}2", "in 2"),
  ("IN 3\t", "in 3"), ("", ""), (" ", ""),
]

fn expect_told_apart(names: [Text]) {
  said = names.map(name => spellings.first_where(it => it.0 == name)?.1 else name.lower_ascii())
  expect Set.of(said).size == said.size and not said.has("")
}

test "whatever names a file has, they and a copy's can all be told apart" (seed: u32) {
  var rng = random.new(seed), file = room()
  for edit one in file.devices {
    one.name = spellings[rng.below(spellings.size)].0
    for edit port in one.ports { port.name = spellings[rng.below(spellings.size)].0 }
  }

  for edit cable in file.cables { cable.name = spellings[rng.below(spellings.size)].0 }
  for edit activity in file.activities { activity.name = spellings[rng.below(spellings.size)].0 }

  setup = after([:replace_all(file)])
  expect_told_apart(setup.devices.map(it => it.name))
  for one in setup.devices { expect_told_apart(one.ports.map(it => it.name)) }
  expect_told_apart(setup.activities.map(it => it.name))
  expect_told_apart(setup.cables.map(it => it.name) + [setup.fresh_name(setup.cables[0].name)])

  // Names that are fine are left alone.
  expect after([:replace_all(setup)]) == setup and after([:replace_all(room())]) == room()
}
