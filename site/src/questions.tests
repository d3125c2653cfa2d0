// The questions that the page asks about blank formats and skills, and what answering them does.
import test_tabs { BrowserTab, css, wait }
import ./rules/bench { cables, component_room, den, device, pinned_split_room, split_room, watch }
import ./rules/formats { Format, only }
import ./rules/gear { Activity, Device }
import ./rules/setup { Setup }
import ./visit {
  bottlenecks, click, click_each, open_example, open_room, outcomes, saved, score, settle, wiring,
}

with test_tabs

fn asked(tab: BrowserTab) -> List<Text> { tab.texts(css(".bottleneck p:has(+ .question)")) }

fn answers(tab: BrowserTab) -> List<Text> { tab.texts(css(".question button")) }

test "saying yes to a blank meets the demand, and lasts through a reload" {
  tab = open_example()
  click(tab, "Television can send out 5.1")
  expect outcomes(tab, "Gaming") == ["Works", "Works"]
  tab.reload()
  settle()
  expect score(tab) == "9 of 10 demands met"
}

test "saying no to a blank makes it a plain bottleneck" {
  tab = open_example()
  click(tab, "Television can’t send out 5.1")
  expect outcomes(tab, "Gaming") == ["Works", "Only Stereo"]
  expect bottlenecks(tab).last() == "Television can’t send out 5.1."
}

test "a splitter that's blank for 4K is asked about, as well as one being suggested" {
  var setup = Setup {
    devices: [
      Device { ..device(0, :disc_player, outputs: [:hdmi]), name: "Player" },
      device(1, :television, inputs: [:hdmi]),
      device(2, :projector, inputs: [:hdmi]),
      Device { ..device(3, :box, inputs: [:hdmi], outputs: [:hdmi, :hdmi]), name: "Splitter" },
    ],
    cables: cables([:hdmi, :hdmi, :hdmi]),
    activities: [Activity { ..watch(0, 0, screens: [1, 2]), name: "Film" }],
  }

  setup.devices[3].sends.set(:uhd, :unknown)
  tab = open_room(setup)
  expect outcomes(tab, "Film") == ["Works", "Blocked"]
  expect asked(tab) == ["It’s unknown whether Splitter can send out 4K. If so, this would work."]
  expect tab.count(css(".activity li:last-child .question")) == 1
  expect tab.texts(css(".suggestion h3")) == ["HDMI splitter", "Two-output switch"]
  expect saved(tab) == setup and tab.is_disabled("Undo")
  click(tab, "Splitter can send out 4K")
  expect score(tab) == "2 of 2 demands met"
}

test "a cable that's blank for a format is asked about until it's answered" {
  var setup = den().without_notes_or_goal()
  setup.cables.truncate(2)
  setup.activities[1].picture = :uhd_120
  setup.cables[0].carries.set(:uhd_120, :unknown)
  setup.cables[1].carries.set(:uhd_120, :no)
  tab = open_room(setup)
  expect outcomes(tab, "Game") == ["Only 4K HDR"]
  expect asked(tab) == ["It’s unknown whether Red can carry 4K 120Hz. If so, this would work."]
  click(tab, "Red can carry 4K 120Hz")
  expect score(tab) == "2 of 2 demands met"
  expect wiring(tab).has("Red: Console · HDMI out > Television · HDMI 1")

  // Each job in a worker takes 10 ms, and the plan doesn't wait for the questions.
  tab.click("Undo")
  wait(15ms)
  expect score(tab) == "1 of 2 demands met" and asked(tab).is_empty()
  settle()
  click(tab, "Red can’t carry 4K 120Hz")
  expect asked(tab).is_empty() and tab.is_visible("Add HDMI cable")
}

test "a blank that the bottleneck names is asked only once" {
  expect asked(open_example()) == ["It’s unknown whether Television can send out 5.1."]
}

test "a picture goes from component to HDMI only once the receiver is known to convert it" {
  tab = open_room(component_room())
  expect outcomes(tab, "Show 0") == ["Blocked"] and answers(tab) == ["It can", "It can’t"]
  expect bottlenecks(tab) == ["It’s unknown whether Receiver can convert Component to HDMI."]
  expect tab.texts(css(".device.blamed .name")) == ["Receiver"]
  click(tab, "Receiver can convert Component to HDMI")
  expect outcomes(tab, "Show 0") == ["Works"]

  click_each(tab, ["Undo", "Receiver can’t convert Component to HDMI"])
  expect outcomes(tab, "Show 0") == ["Blocked"] and answers(tab).is_empty()
  expect bottlenecks(tab) == ["Receiver can’t convert Component to HDMI."]
}

const can_scale = "Splitter can scale the picture down or drop it"
const cannot_scale = "Splitter can’t scale the picture down or drop it"

test "sound is split off a 4K picture only once the splitter is known to scale" {
  tab = open_room(pinned_split_room())
  expect outcomes(tab, "Show 0") == ["Works", "Blocked"] and answers(tab) == ["It can", "It can’t"]
  expect bottlenecks(tab)
    == ["It’s unknown whether {can_scale}. This sound is inside that picture."]
  click(tab, can_scale)
  expect tab.texts(css(".activity li")) == ["4K on Television Works", "7.1 on Receiver Works"]

  click_each(tab, ["Undo", cannot_scale])
  expect outcomes(tab, "Show 0") == ["Works", "Blocked"] and answers(tab).is_empty()
  expect bottlenecks(tab) == ["{cannot_scale}. This sound is inside that picture."]
}

test "a splitter's scaling is asked about though the plan goes around it, until it's answered" {
  taken = "Console’s Out 1 is taken by the cable to Television."
  tab = open_room(split_room())
  expect outcomes(tab, "Show 0") == ["Works", "Blocked"] and answers(tab) == ["It can", "It can’t"]
  expect wiring(tab) == ["Cable 0: Console · Out 1 > Television · In 1"]
  expect bottlenecks(tab) == [taken, "It’s unknown whether {can_scale}. If so, this would work."]
  click(tab, can_scale)
  expect tab.texts(css(".activity li")) == ["4K on Television Works", "7.1 on Receiver Works"]

  click_each(tab, ["Undo", cannot_scale])
  expect outcomes(tab, "Show 0") == ["Works", "Blocked"] and answers(tab).is_empty()
  expect bottlenecks(tab) == [taken]
}

test "a question is asked only under the demands that it would get met" {
  var setup = split_room()
  setup.activities.push(Activity { ..watch(1, 1, speakers: [2]), name: "Apps" })
  tab = open_room(setup)
  expect outcomes(tab, "Apps") == ["Blocked"]
  expect tab.count(css(".question")) == 1
  expect tab.count(css(".activity[aria-label='Show 0'] li:last-child .question")) == 1
}

test "nothing is asked where the receiver takes the picture too" {
  var setup = split_room()
  setup.activities[0].picture = :hd
  tab = open_room(setup)
  expect outcomes(tab, "Show 0") == ["Works", "Works"] and answers(tab).is_empty()
}

test "scaling is asked about before a format, and a yes to either one is enough" {
  var setup = split_room()
  setup.activities[0].name = "Game"
  for id in [1, 2] { setup.devices[id].ports[0].name = "HDMI 1" }
  setup.devices[2].ports[0].carries = only(Format.all, blank: [:uhd])
  blanks: List<Text> = [can_scale, "Receiver’s HDMI 1 can carry 4K"]
  tab = open_room(setup)
  expect outcomes(tab, "Game") == ["Works", "Blocked"]
  expect asked(tab) == blanks.map(blank => "It’s unknown whether {blank}. If so, this would work.")
  click(tab, each(blanks))
  expect score(tab) == "2 of 2 demands met"
}
