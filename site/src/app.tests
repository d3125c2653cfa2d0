import test_tabs { css, open_tab }
import ./rules/bench { cables, device, one_arc_port, watch }
import ./rules/formats { Medium, only }
import ./rules/gear { Activity, Device }
import ./rules/setup { Setup }
import ./search/big_room { big_room }
import ./search/rooms { random_room, shuffled }
import ./visit { bottlenecks, click, open_example, open_room, outcomes, score, settle }

with test_tabs

test "a first visit shows the example, with a verdict on each demand" {
  tab = open_tab("/")
  settle()
  expect score(tab) == "8 of 10 demands met" and tab.count(css(".lamps .lit")) == 8
  expect tab.texts(css(".wanted"))[..3]
    == ["4K HDR on Projector", "4K HDR on Television", "5.1 on Old receiver"]
  expect outcomes(tab, "Film night") == ["Works", "Blocked", "Works"]
  expect outcomes(tab, "Gaming") == ["Works", "Only Stereo"]
  expect bottlenecks(tab) == [
    "Blu-ray player’s HDMI out is taken by the cable to Projector.",
    "It’s unknown whether Television can send out 5.1.",
  ]
}

test "saying yes to a blank meets the demand, and lasts through a reload" {
  tab = open_example()
  click(tab, "Television can send out 5.1")
  expect outcomes(tab, "Gaming") == ["Works", "Works"]
  tab.reload()
  settle()
  expect score(tab) == "9 of 10 demands met"
}

test "saying no to a blank makes it a plain bottleneck" {
  tab = open_example()
  click(tab, "Television can’t send out 5.1")
  expect outcomes(tab, "Gaming") == ["Works", "Only Stereo"]
  expect bottlenecks(tab).last() == "Television can’t send out 5.1."
}

test "a port that would need two cables is named, and ringed in the drawing" {
  tab = open_room(one_arc_port())
  expect outcomes(tab, "Show 0") == ["Blocked"]
  expect bottlenecks(tab)
    == ["Television’s In 1 can’t take both a cable from Streaming box and one to Soundbar."]
  expect tab.texts(css(".jack.blamed")) == ["In 1"]
}

test "a picture's bottleneck doesn't go backward through ARC" {
  var setup = Setup {
    devices: [
      Device { ..device(0, :disc_player, outputs: [:component]), name: "Player" },
      Device { ..device(1, :television, [:component, :hdmi]), sends: only(Medium.sound.formats()) },
      device(2, :receiver, inputs: [:hdmi], outputs: [:hdmi, :hdmi]),
      device(3, :projector, inputs: [:hdmi]),
    ],
    cables: cables([:component, :hdmi, :hdmi]),
    activities: [Activity { ..watch(0, 0, screens: [3]), name: "Film", picture: :hd }],
  }

  if each(true, false) {
    for id in [1, 2] {
      setup.devices[id].ports[1].return_channel = only([:stereo, :surround])
    }
  }

  tab = open_room(setup)
  expect outcomes(tab, "Film") == ["Blocked"]
  expect bottlenecks(tab) == ["No ports that could carry 1080p lead from Player to Projector."]
}

test "a screen that would have to pass on a picture is the whole bottleneck, and nothing helps" {
  var setup = Setup {
    devices: [
      Device { ..device(0, :disc_player, outputs: [:component]), name: "Player" },
      device(1, :television, inputs: [:component], outputs: [:hdmi]),
      device(2, :projector, inputs: [:hdmi]),
    ],
    cables: cables([:component, :hdmi]),
    activities: [Activity { ..watch(0, 0, screens: [2]), name: "Film", picture: :hd }],
  }

  setup.devices[1].sends = only(Medium.sound.formats())
  tab = open_room(setup)
  expect outcomes(tab, "Film") == ["Blocked"]
  expect bottlenecks(tab) == ["Television can’t send out 1080p."]
  expect tab.count(css(".question")) == 0 and tab.count(css(".suggestion")) == 0
  expect tab.is_visible("No single cable, splitter, switch or extractor was found to help.")
}

test "a demand that the search gave up on isn't called blocked" {
  set_time_limit(300s)
  tab = open_room(big_room(6))
  expect outcomes(tab, "Live sport 2").has("Undecided")
  expect bottlenecks(tab)
    .any(line => line.contains("too many wirings to try, so one may still exist"))
  expect outcomes(tab, "Records 2") == ["Blocked"]
}

test "the page owns up when the search gave up on a fallback" {
  set_time_limit(300s)

  // If the random rooms change and this fails, look for another seed.
  tab = open_room(shuffled(random_room(5180), 5180))
  expect bottlenecks(tab).count(line => line.contains("a fallback may have been missed")) == 1
}

test "every cable of a big room is listed, so that it can be printed" {
  set_time_limit(120s)
  tab = open_room(big_room(50))
  expect tab.count(css(".wiring .pin")) == tab.count(css(".lead"))
  click(tab, "Your gear")
  expect tab.count(css(".cables .chips")) == 58
}
