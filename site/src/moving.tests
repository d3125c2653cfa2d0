// What to move.
import json
import test_tabs { css }
import ./rules/bench { at, den }
import ./visit { open_example, open_room, outcomes, score, settle, to_move, today }
import ./rules/gear

with test_tabs

const nothing: List<Text> = ["There’s nothing to move."]

test "the den has nothing to move, and a room with no notes has no such section" {
  tab = open_room(den())
  expect tab.is_visible("What to move") and to_move(tab) == nothing
  expect not open_example().is_visible("What to move")
}

test "an end that's loose is plugged in" {
  var setup = den()
  setup.cables[1].input_note = none
  expect to_move(open_room(setup)) == ["1 change", "Plug Blue into Television · HDMI 2"]
}

test "a spare cable comes out of a port before another moves there" {
  var setup = den()
  setup.activities = [gear.Activity { ..setup.activities[1], picture: :uhd_120 }]
  setup.cables[0].carries.set(:uhd_120, :no)
  expect to_move(open_room(setup)) == [
    "2 changes",
    "Unplug Red from Television · HDMI 1",
    "Move Blue from Television · HDMI 2 to Television · HDMI 1",
  ]
}

test "cables that are pinned where they are today stay, even at a cost" {
  var setup = den()
  setup.activities[1].picture = :uhd_120
  (setup.cables[0].output_pin, setup.cables[0].input_pin) = (at(0, 0), at(2, 0))
  tab = open_room(setup)
  expect outcomes(tab, "Game") == ["Only 4K HDR"] and today(tab, "Game").is_empty()
  expect to_move(tab) == nothing
}

test "the steps are hidden from when a note changes until the next plan is ready" {
  var setup = den()
  setup.cables[1].input_note = none
  tab = open_room(setup)
  expect tab.is_visible(css(".moving ol"))
  setup.cables[2].input_note = at(2, 1)
  tab.store(:local, "setup", json.encode(setup))
  expect score(tab) == "Planning…" and not tab.is_visible(css(".moving ol"))
  settle()
  expect tab.is_visible(css(".moving ol"))
}
