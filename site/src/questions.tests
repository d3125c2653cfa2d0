// The page asks about a blank format wherever a yes would get a demand met.
import test_tabs { BrowserTab, css, wait }
import ./rules/bench { cables, den, device, split_room, watch }
import ./rules/formats { Format, only }
import ./rules/gear { Activity, Device }
import ./rules/setup { Setup }
import ./visit { click, open_example, open_room, outcomes, saved, score, settle, wiring }

with test_tabs

fn asked(tab: BrowserTab) -> List<Text> { tab.texts(css(".bottleneck p:has(+ .question)")) }

test "a splitter that's blank for 4K is asked about, as well as one being suggested" {
  var setup = Setup {
    devices: [
      Device { ..device(0, :disc_player, outputs: [:hdmi]), name: "Player" },
      device(1, :television, inputs: [:hdmi]),
      device(2, :projector, inputs: [:hdmi]),
      Device { ..device(3, :box, inputs: [:hdmi], outputs: [:hdmi, :hdmi]), name: "Splitter" },
    ],
    cables: cables([:hdmi, :hdmi, :hdmi]),
    activities: [Activity { ..watch(0, 0, screens: [1, 2]), name: "Film" }],
  }

  setup.devices[3].sends.set(:uhd, :unknown)
  tab = open_room(setup)
  expect outcomes(tab, "Film") == ["Works", "Blocked"]
  expect asked(tab) == ["It’s unknown whether Splitter can send out 4K. If so, this would work."]
  expect tab.count(css(".activity li:last-child .question")) == 1
  expect tab.texts(css(".suggestion h3")) == ["HDMI splitter", "Two-output switch"]
  expect saved(tab) == setup and tab.is_disabled("Undo")
  click(tab, "Splitter can send out 4K")
  expect score(tab) == "2 of 2 demands met"
}

test "a cable that's blank for a format is asked about until it's answered" {
  var setup = den().without_notes_or_goal()
  setup.cables.truncate(2)
  setup.activities[1].picture = :uhd_120
  setup.cables[0].carries.set(:uhd_120, :unknown)
  setup.cables[1].carries.set(:uhd_120, :no)
  tab = open_room(setup)
  expect outcomes(tab, "Game") == ["Only 4K HDR"]
  expect asked(tab) == ["It’s unknown whether Red can carry 4K 120Hz. If so, this would work."]
  click(tab, "Red can carry 4K 120Hz")
  expect score(tab) == "2 of 2 demands met"
  expect wiring(tab).has("Red: Console · HDMI out > Television · HDMI 1")

  // Each job in a worker takes 10 ms, and the plan doesn't wait for the questions.
  tab.click("Undo")
  wait(15ms)
  expect score(tab) == "1 of 2 demands met" and asked(tab).is_empty()
  settle()
  click(tab, "Red can’t carry 4K 120Hz")
  expect asked(tab).is_empty() and tab.is_visible("Add HDMI cable")
}

test "a blank that the bottleneck names is asked only once" {
  expect asked(open_example()) == ["It’s unknown whether Television can send out 5.1."]
}

test "scaling is asked about before a format, and a yes to either one is enough" {
  var setup = split_room()
  setup.activities[0].name = "Game"
  for id in [1, 2] { setup.devices[id].ports[0].name = "HDMI 1" }
  setup.devices[2].ports[0].carries = only(Format.all, blank: [:uhd])
  blanks: List<Text> = [
    "Splitter can scale the picture down or drop it",
    "Receiver’s HDMI 1 can carry 4K",
  ]
  tab = open_room(setup)
  expect outcomes(tab, "Game") == ["Works", "Blocked"]
  expect asked(tab) == blanks.map(blank => "It’s unknown whether {blank}. If so, this would work.")
  click(tab, each(blanks))
  expect score(tab) == "2 of 2 demands met"
}
