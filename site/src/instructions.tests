// "Plug it in" and "Set the inputs": the wiring list, its pins and the input settings.
import test_tabs { css, role }
import ./rules/bench { cables, device, everything, watch }
import ./rules/setup { Setup }
import ./search/big_room { big_room }
import ./visit {
  bottlenecks, click, open_example, open_room, outcomes, score, settings, settle, wiring,
}

with test_tabs

test "the example's wiring and settings are listed in full" {
  tab = open_example()
  expect wiring(tab) == [
    "In-wall HDMI: Blu-ray player · HDMI out > Projector · HDMI",
    "Coaxial lead: Blu-ray player · Coaxial out > Old receiver · Coaxial",
    "Ultra HDMI: Console · HDMI out > Television · HDMI 1",
    "Braided HDMI: Streamer · HDMI out > Television · HDMI 2",
    "Mystery HDMI: Cable box · HDMI out > Television · HDMI 3",
    "RCA pair: Turntable · RCA out > Old receiver · Phono",
    "Optical lead: Television · Optical out > Old receiver · Optical",
  ]
  expect tab.texts(css(".spares")) == ["Left over: Flat HDMI"]
  expect settings(tab, 1)
    == ["Blu-ray player Send 4K HDR + 5.1", "Old receiver Coaxial", "Projector HDMI"]
  expect settings(tab, 2)
    == ["Console Send 4K 120Hz + Stereo", "Old receiver Optical", "Television HDMI 1"]
}

test "a television's own apps reach a soundbar backward along the cable" {
  var setup = Setup {
    devices: [device(0, :television, inputs: [:hdmi]), device(1, :soundbar, outputs: [:hdmi])],
    cables: cables([:hdmi]),
    activities: [watch(0, 0, screens: [0], speakers: [1])],
  }

  for edit end in setup.devices { end.ports[0].return_channel = everything() }
  tab = open_room(setup)
  expect settings(tab, 1) == ["Television Own apps in 4K + 5.1", "Soundbar ARC on Out 1"]
  click(tab, role(:tab, "Show 0"))
  expect tab.count(css(".lead:has(.sound.backward)")) == 1
}

test "a pinned cable keeps its port against a higher activity, until it's unpinned" {
  tab = open_room(Setup {
    devices: [
      device(0, :tuner, outputs: [:hdmi]),
      device(1, :console, outputs: [:hdmi]),
      device(2, :television, inputs: [:hdmi]),
    ],
    cables: cables([:hdmi, :hdmi]),
    activities: [watch(0, 0, screens: [2]), watch(1, 1, screens: [2])],
  })

  click(tab, "Pin Cable 0")
  tab.focus("Move Show 1")
  for key in ["space", "up", "space"] { tab.press(key) }
  settle()
  expect tab.texts(css(".activity h3")) == ["Show 1", "Show 0"]
  expect bottlenecks(tab) == ["Television’s In 1 is taken by the pinned cable to Cable box."]
  expect settings(tab, 1) == ["Nothing gets through yet."]

  click(tab, "Pin Cable 0")
  expect outcomes(tab, "Show 1") == ["Works"] and outcomes(tab, "Show 0") == ["Blocked"]
}

test "pinning the cables one by one, as proposed, moves none of them" {
  tab = open_example()
  proposed = wiring(tab)
  for row in proposed {
    click(tab, "Pin {row.cut(':').0}")
    expect wiring(tab) == proposed and score(tab) == "8 of 10 demands met"
  }
}

test "every cable of a big room is listed, so that it can be printed" {
  set_time_limit(120s)
  tab = open_room(big_room(50))
  expect tab.count(css(".wiring .pin")) == tab.count(css(".lead"))
  click(tab, "Your gear")
  expect tab.count(css(".cables .chips")) == 58
}
