// What the page says of each demand, and of the bottleneck where it isn't met.
import test_tabs { css }
import ./rules/bench { at, cables, device, one_arc_port, split_room, watch }
import ./rules/formats { Medium, only }
import ./rules/gear { Activity, Device }
import ./rules/setup { Setup }
import ./search/big_room { big_room }
import ./search/rooms { random_room, shuffled }
import ./visit { bottlenecks, open_room, outcomes }

with test_tabs

test "a port that would need two cables is named, and ringed in the drawing" {
  tab = open_room(one_arc_port())
  expect outcomes(tab, "Show 0") == ["Blocked"]
  expect bottlenecks(tab)
    == ["Television’s In 1 can’t take both a cable from Streaming box and one to Soundbar."]
  expect tab.texts(css(".jack.blamed")) == ["In 1"]
}

test "a picture's bottleneck doesn't go backward through ARC" {
  var setup = Setup {
    devices: [
      Device { ..device(0, :disc_player, outputs: [:component]), name: "Player" },
      Device { ..device(1, :television, [:component, :hdmi]), sends: only(Medium.sound.formats()) },
      device(2, :receiver, inputs: [:hdmi], outputs: [:hdmi, :hdmi]),
      device(3, :projector, inputs: [:hdmi]),
    ],
    cables: cables([:component, :hdmi, :hdmi]),
    activities: [Activity { ..watch(0, 0, screens: [3]), name: "Film", picture: :hd }],
  }

  if each(true, false) {
    for id in [1, 2] {
      setup.devices[id].ports[1].return_channel = only([:stereo, :surround])
    }
  }

  tab = open_room(setup)
  expect outcomes(tab, "Film") == ["Blocked"]
  expect bottlenecks(tab) == ["No ports that could carry 1080p lead from Player to Projector."]
}

test "a screen that would have to pass on a picture is the whole bottleneck, and nothing helps" {
  var setup = Setup {
    devices: [
      Device { ..device(0, :disc_player, outputs: [:component]), name: "Player" },
      device(1, :television, inputs: [:component], outputs: [:hdmi]),
      device(2, :projector, inputs: [:hdmi]),
    ],
    cables: cables([:component, :hdmi]),
    activities: [Activity { ..watch(0, 0, screens: [2]), name: "Film", picture: :hd }],
  }

  setup.devices[1].sends = only(Medium.sound.formats())
  tab = open_room(setup)
  expect outcomes(tab, "Film") == ["Blocked"]
  expect bottlenecks(tab) == ["Television can’t send out 1080p."]
  expect tab.count(css(".question")) == 0 and tab.count(css(".suggestion")) == 0
  expect tab.is_visible("No single cable, splitter, switch or extractor was found to help.")
}

test "a picture falls back further rather than cost the sound" {
  var setup = split_room()
  setup.activities[0].picture = :uhd_hdr
  setup.devices[1].plays.set(:uhd_hdr, :no)
  tab = open_room(setup)
  expect outcomes(tab, "Show 0") == ["Only 1080p", "Works"] and tab.count(css(".question")) == 0
}

test "a scaler on the picture's own path doesn't free the sound" {
  var setup = Setup { ..split_room(), cables: cables([:hdmi, :hdmi, :hdmi, :hdmi, :hdmi]) }
  setup.devices.push(device(4, :box, inputs: [:hdmi], outputs: [:hdmi]))
  setup.devices[4].set_skill(:scale, :yes)
  (setup.cables[3].output_pin, setup.cables[3].input_pin) = (at(0, 0), at(4, 0))
  (setup.cables[4].output_pin, setup.cables[4].input_pin) = (at(4, 1), at(3, 0))
  expect outcomes(open_room(setup), "Show 0") == ["Works", "Blocked"]
}

test "a demand that the search gave up on isn't called blocked" {
  set_time_limit(300s)
  tab = open_room(big_room(6))
  expect outcomes(tab, "Live sport 2").has("Undecided")
  expect bottlenecks(tab)
    .any(line => line.contains("too many wirings to try, so one may still exist"))
  expect outcomes(tab, "Records 2") == ["Blocked"]
}

test "the page owns up when the search gave up on a fallback" {
  set_time_limit(300s)

  // If the random rooms change and this fails, look for another seed.
  tab = open_room(shuffled(random_room(5180), 5180))
  expect bottlenecks(tab).count(line => line.contains("a fallback may have been missed")) == 1
}
