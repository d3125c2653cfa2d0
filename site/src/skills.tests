// What the page asks before it trusts a device to scale or convert.
import test_tabs { BrowserTab, css }
import ./rules/bench { at, cables, component_room, device, pinned_split_room, split_room, watch }
import ./rules/gear { Activity }
import ./rules/setup { Setup }
import ./visit { bottlenecks, click, click_each, open_room, outcomes, wiring }

with test_tabs

fn answers(tab: BrowserTab) -> List<Text> { tab.texts(css(".question button")) }

test "a picture goes from component to HDMI only once the receiver is known to convert it" {
  tab = open_room(component_room())
  expect outcomes(tab, "Show 0") == ["Blocked"] and answers(tab) == ["It can", "It can’t"]
  expect bottlenecks(tab) == ["It’s unknown whether Receiver can convert Component to HDMI."]
  expect tab.texts(css(".device.blamed .name")) == ["Receiver"]
  click(tab, "Receiver can convert Component to HDMI")
  expect outcomes(tab, "Show 0") == ["Works"]

  click_each(tab, ["Undo", "Receiver can’t convert Component to HDMI"])
  expect outcomes(tab, "Show 0") == ["Blocked"] and answers(tab).is_empty()
  expect bottlenecks(tab) == ["Receiver can’t convert Component to HDMI."]
}

const can_scale = "Splitter can scale the picture down or drop it"
const cannot_scale = "Splitter can’t scale the picture down or drop it"

test "sound is split off a 4K picture only once the splitter is known to scale" {
  tab = open_room(pinned_split_room())
  expect outcomes(tab, "Show 0") == ["Works", "Blocked"] and answers(tab) == ["It can", "It can’t"]
  expect bottlenecks(tab)
    == ["It’s unknown whether {can_scale}. This sound is inside that picture."]
  click(tab, can_scale)
  expect tab.texts(css(".activity li")) == ["4K on Television Works", "7.1 on Receiver Works"]

  click_each(tab, ["Undo", cannot_scale])
  expect outcomes(tab, "Show 0") == ["Works", "Blocked"] and answers(tab).is_empty()
  expect bottlenecks(tab) == ["{cannot_scale}. This sound is inside that picture."]
}

test "it's asked about though the plan goes around it, and no longer once it's answered" {
  taken = "Console’s Out 1 is taken by the cable to Television."
  tab = open_room(split_room())
  expect outcomes(tab, "Show 0") == ["Works", "Blocked"] and answers(tab) == ["It can", "It can’t"]
  expect wiring(tab) == ["Cable 0: Console · Out 1 > Television · In 1"]
  expect bottlenecks(tab) == [taken, "It’s unknown whether {can_scale}. If so, this would work."]
  click(tab, can_scale)
  expect tab.texts(css(".activity li")) == ["4K on Television Works", "7.1 on Receiver Works"]

  click_each(tab, ["Undo", cannot_scale])
  expect outcomes(tab, "Show 0") == ["Works", "Blocked"] and answers(tab).is_empty()
  expect bottlenecks(tab) == [taken]
}

test "a question is asked only under the demands that it would get met" {
  var setup = split_room()
  setup.activities.push(Activity { ..watch(1, 1, speakers: [2]), name: "Apps" })
  tab = open_room(setup)
  expect outcomes(tab, "Apps") == ["Blocked"]
  expect tab.count(css(".question")) == 1
  expect tab.count(css(".activity[aria-label='Show 0'] li:last-child .question")) == 1
}

test "nothing is asked where the receiver takes the picture too" {
  var setup = split_room()
  setup.activities[0].picture = :hd
  tab = open_room(setup)
  expect outcomes(tab, "Show 0") == ["Works", "Works"] and answers(tab).is_empty()
}

test "a picture falls back further rather than cost the sound" {
  var setup = split_room()
  setup.activities[0].picture = :uhd_hdr
  setup.devices[1].plays.set(:uhd_hdr, :no)
  tab = open_room(setup)
  expect outcomes(tab, "Show 0") == ["Only 1080p", "Works"] and answers(tab).is_empty()
}

test "a scaler on the picture's own path doesn't free the sound" {
  var setup = Setup { ..split_room(), cables: cables([:hdmi, :hdmi, :hdmi, :hdmi, :hdmi]) }
  setup.devices.push(device(4, :box, inputs: [:hdmi], outputs: [:hdmi]))
  setup.devices[4].set_skill(:scale, :yes)
  (setup.cables[3].output_pin, setup.cables[3].input_pin) = (at(0, 0), at(4, 0))
  (setup.cables[4].output_pin, setup.cables[4].input_pin) = (at(4, 1), at(3, 0))
  expect outcomes(open_room(setup), "Show 0") == ["Works", "Blocked"]
}
