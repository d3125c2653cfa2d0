// "One more part": the parts that the page suggests, and adding them.
import test_tabs { css }
import ./example
import ./rules/bench { cables, device, split_room, watch }
import ./rules/setup { Setup }
import ./visit { click, open_example, open_room, outcomes, score, to_move }

with test_tabs

test "the parts that help are listed with the best first, and a trade-off is spelled out" {
  tab = open_example()
  expect tab.texts(css(".suggestion h3"))
    == ["Two-output switch", "HDMI splitter", "Audio extractor"]
  expect tab.texts(css(".suggestion:nth-child(2) p")) == [
    "One input, copied to two outputs. Rated for 1080p, 4K, 4K HDR, 4K 120Hz, Stereo, 5.1, 7.1, Atmos. Get it with 1 HDMI cable to match.",
    "Gains 4K HDR on Television for Film night",
    "Loses 4K HDR on Television for Series",
  ]
  click(tab, "Add HDMI splitter")
  expect outcomes(tab, "Film night") == ["Works", "Works", "Works"]
  expect outcomes(tab, "Series") == ["Blocked", "Works"]
}

test "two parts in turn meet every demand" {
  tab = open_example()
  click(tab, "Add Two-output switch")
  expect score(tab) == "9 of 10 demands met" and tab.is_visible("One more part")
  click(tab, "Add Audio extractor")
  expect score(tab) == "10 of 10 demands met" and not tab.is_visible("One more part")
}

test "the page says when no part helps" {
  var setup = example.living_room()
  setup.activities = setup.activities[4..]
  setup.activities[0].sound = :atmos
  expect open_room(setup)
    .is_visible("No single cable, splitter, switch or extractor was found to help.")
}

test "a part that would take away an activity's fallback says so" {
  var setup = Setup {
    devices: [
      device(0, :console, outputs: [:hdmi]),
      device(1, :tuner, outputs: [:hdmi]),
      device(2, :television, inputs: [:hdmi]),
      device(3, :projector, inputs: [:hdmi]),
    ],
    cables: cables([:hdmi, :hdmi, :hdmi, :hdmi]),
    activities: [watch(0, 0, screens: [3, 2]), watch(1, 1, screens: [2])],
  }

  setup.devices[1].sends.set(:uhd, :no)
  tab = open_room(setup)
  expect outcomes(tab, "Show 1") == ["Only 1080p"]
  expect tab.texts(css(".suggestion:has([aria-label='Add HDMI splitter']) p"))[1..]
    == ["Gains 4K on Television for Show 0", "Loses 1080p on Television for Show 1"]

  // The switch gains as much, and loses nothing.
  expect tab.texts(css(".suggestion h3")) == ["Two-output switch", "HDMI splitter"]
  click(tab, "Add HDMI splitter")
  expect outcomes(tab, "Show 1") == ["Blocked"]
}

test "a box says that it must scale only where it must, and is added with just what it said" {
  var setup = split_room()
  setup.devices.truncate(3)
  must_scale = each(true, false)
  if not must_scale { setup.activities[0].picture = :hd }
  tab = open_room(setup)
  var lines: List<Text> = [
    "One input, copied to two outputs. Rated for 1080p, 4K, 4K HDR, 4K 120Hz, Stereo, 5.1, 7.1, Atmos. Your own cables will do.",
    "Gains 7.1 on Receiver for Show 0",
  ]
  if must_scale {
    lines.insert(1, "It must be able to scale the picture down or drop it, and not all can.")
  }

  expect tab.texts(css(".suggestion:has([aria-label='Add HDMI splitter']) p")) == lines

  click(tab, "Add HDMI splitter")
  expect outcomes(tab, "Show 0") == ["Works", "Works"] and tab.count(css(".question")) == 0
  click(tab, "Your gear")
  expect tab.texts(css(".gear[aria-label='HDMI splitter'] .skill"))
    == ["Can scale the picture down or drop it: {if must_scale { "yes" } else { "unknown" }}"]
}

test "one long cable is suggested between two devices that are both out of reach" {
  var setup = Setup {
    devices: [device(0, :console, outputs: [:hdmi]), device(1, :projector, inputs: [:hdmi])],
    cables: [],
    activities: [watch(0, 0, screens: [1])],
  }

  for edit far in setup.devices { far.is_out_of_reach = true }
  tab = open_room(setup)
  name = "Long cable from Game console’s Out 1 to Projector’s In 1"
  expect tab.texts(css(".suggestion h3")) == [name]
  click(tab, "Add {name}")
  expect score(tab) == "1 of 1 demand met"
}

test "with notes, a part says how many changes it takes, and that's what there is to move" {
  set_time_limit(120s)
  tab = open_example()
  expect tab.count(css(".suggestion")) == 3 and tab.count(css(".changes")) == 0
  click(tab, "It’s wired like this")
  expect tab.count(css(".changes")) == 3
  expect tab.texts(css(".suggestion:has([aria-label='Add Two-output switch']) .changes"))
    == ["Takes 6 changes from today’s wiring"]
  click(tab, "Add Two-output switch")
  expect score(tab) == "9 of 10 demands met in the plan, 8 today" and to_move(tab)[0] == "6 changes"
}
