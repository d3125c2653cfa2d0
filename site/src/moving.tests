// "What to move", and the button "It's wired like this". "Done" is tested in done.tests.
import json
import test_tabs { css }
import ./rules/bench {
  at, den, den_out_of_reach, den_with_a_trade, den_with_blue_loose, den_with_red_in_the_way,
  wired_example,
}
import ./search/rooms { random_room, with_notes }
import ./visit {
  click, click_each, nothing_to_move, open_example, open_room, outcomes, score, settings, settle,
  to_move, today, wiring,
}

with test_tabs

const wired_like_this = "It’s wired like this"

test "the den has nothing to move, and a room with no notes has no such section" {
  tab = open_room(den())
  expect tab.is_visible("What to move") and to_move(tab) == nothing_to_move
  expect not open_example().is_visible("What to move")
}

test "an end that's loose is plugged in" {
  tab = open_room(den_with_blue_loose())
  expect to_move(tab) == ["1 change", "Plug Blue into Television · HDMI 2"]
}

test "a spare cable comes out of a port before another moves there" {
  tab = open_room(den_with_red_in_the_way())
  expect to_move(tab) == [
    "2 changes",
    "Unplug Red from Television · HDMI 1",
    "Move Blue from Television · HDMI 2 to Television · HDMI 1",
  ]
  click_each(tab, [wired_like_this, "Your gear"])
  expect tab.texts(css(".cables tbody td:nth-child(5)"))
    == ["Player · HDMI out", "Console · HDMI out to Television · HDMI 1", ""]
}

test "cables that are pinned where they are today stay, even at a cost" {
  var setup = den_with_a_trade()
  (setup.cables[0].output_pin, setup.cables[0].input_pin) = (at(0, 0), at(2, 0))
  tab = open_room(setup)
  expect outcomes(tab, "Game") == ["Only 4K HDR"] and today(tab, "Game").is_empty()
  expect to_move(tab) == nothing_to_move
}

test "the steps are hidden from when a note changes until the next plan is ready" {
  var setup = den_with_blue_loose()
  tab = open_room(setup)
  expect tab.is_visible(css(".moving ol"))
  setup.cables[2].input_note = at(2, 1)
  tab.store(:local, "setup", json.encode(setup))
  expect score(tab) == "Planning…" and not tab.is_visible(css(".moving ol"))
  settle()
  expect tab.is_visible(css(".moving ol"))
}

test "“It’s wired like this” is the quick way to begin, sets no pin, and is undone in one go" {
  set_time_limit(120s)
  tab = open_example()
  for _ in 0..2 { click(tab, wired_like_this) }
  expect score(tab) == "8 of 10 demands met in the plan, 8 today"
    and to_move(tab) == nothing_to_move
  expect tab.count(css(".pin[aria-pressed=true]")) == 0
  tab.press("ctrl+z")
  settle()
  expect score(tab) == "8 of 10 demands met" and tab.is_disabled("Undo")
}

test "“It’s wired like this” does nothing with a stale plan, even if the tab hasn't heard so" {
  var setup = den_with_blue_loose()
  tab = open_room(setup)
  setup.cables[2].name = "Teal"
  is_heard = each(true, false)
  tab.store(:local, "setup", json.encode(setup), is_heard: is_heard)
  expect tab.is_disabled(wired_like_this) == is_heard
  tab.focus(wired_like_this)
  tab.press("enter")
  settle()
  expect tab.stored(:local, "setup") == json.encode(setup)
  expect to_move(tab) == ["1 change", "Plug Blue into Television · HDMI 2"]
}

test "a cable that can't do its job, or whose port has another's pin, is replaced by a spare" {
  var setup = den()
  if each(true, false) {
    setup.cables[1].carries.set(:uhd, :unknown)
  } else {
    setup.cables[2].input_pin = at(2, 1)
  }

  expect to_move(open_room(setup)) == [
    "4 changes",
    "Unplug Blue from Console · HDMI out",
    "Unplug Blue from Television · HDMI 2",
    "Plug Green into Console · HDMI out",
    "Plug Green into Television · HDMI 2",
  ]
}

test "cables that would do as well as each other aren't swapped" {
  var setup = den()
  setup.cables.reverse()
  expect to_move(open_room(setup)) == nothing_to_move
}

test "the plan, with its settings and drawing, follows today's wiring where that's as good" {
  var setup = den()
  (setup.cables[0].input_note, setup.cables[1].input_note) = (at(2, 1), at(2, 0))
  tab = open_room(setup)
  expect score(tab) == "2 of 2 demands met in the plan, 2 today" and to_move(tab) == nothing_to_move
  expect settings(tab, 1) == ["Player Send 4K", "Television HDMI 2"]
  expect wiring(tab) == [
    "Red: Player · HDMI out > Television · HDMI 2",
    "Blue: Console · HDMI out > Television · HDMI 1",
  ]
  expect tab.count(css(".lead")) == 2 and tab.count(css(".lead[data-cable='2']")) == 0
}

test "two ends that trade ports take three steps, which “It’s wired like this” notes at once" {
  set_time_limit(120s)
  tab = open_room(den_with_a_trade())

  // Trading at the television's end would be as good.
  trade: List<Text> = [
    "2 changes",
    "Unplug Red from Player · HDMI out",
    "Move Blue from Console · HDMI out to Player · HDMI out",
    "Plug Red into Console · HDMI out",
  ]
  expect to_move(tab) == trade
  click(tab, wired_like_this)
  expect score(tab) == "2 of 2 demands met in the plan, 2 today" and to_move(tab) == nothing_to_move
  if each(true, false) {
    tab.reload()
    settle()
    expect score(tab) == "2 of 2 demands met in the plan, 2 today"
      and to_move(tab) == nothing_to_move
  } else {
    click(tab, "Undo")
    expect to_move(tab) == trade
  }
}

test "removing the player leaves its cable in the television, with nothing to move" {
  tab = open_room(den())
  click_each(tab, ["Your gear", "Edit Player", "Remove"])
  expect tab.texts(css(".cables tbody td:nth-child(5)"))[0] == "Television · HDMI 1"
  click(tab, "Hookup")
  expect to_move(tab) == nothing_to_move
}

test "the example, as it might be wired today, takes four changes, which print" {
  tab = open_room(wired_example())
  expect score(tab) == "8 of 10 demands met in the plan, 7 today"
  expect today(tab, "Film night") == ["Only 1080p"] and tab.count(css(".today")) == 1
  expect to_move(tab) == [
    "4 changes",
    "Unplug Braided HDMI from Blu-ray player · HDMI out",
    "Move In-wall HDMI from Old receiver · HDMI out to Blu-ray player · HDMI out",
    "Plug Coaxial lead into Blu-ray player · Coaxial out",
    "Plug Coaxial lead into Old receiver · Coaxial",
  ]
  tab.set_printing(true)
  expect tab.is_visible(css(".moving ol")) and not tab.is_visible(wired_like_this)
}

test "the page offers to pin the ends that are out of reach, and then relies on them" {
  tab = open_room(den_out_of_reach())
  expect score(tab) == "0 of 2 demands met in the plan, 2 today" and to_move(tab) == nothing_to_move
  expect tab.texts(css(".caveat")) == [
    "Red is in Television · HDMI 1, which is out of reach, so the plan can’t rely on it.",
    "Blue is in Television · HDMI 2, which is out of reach, so the plan can’t rely on it.",
  ]
  click_each(tab, ["Pin Red to Television · HDMI 1", "Pin Blue to Television · HDMI 2"])

  expect score(tab) == "2 of 2 demands met in the plan, 2 today" and to_move(tab) == nothing_to_move
  expect tab.count(css(".caveat")) == 0
}

test "the page owns up when the search gave up on finding fewer changes" {
  set_time_limit(300s)

  // If the random rooms change and this fails, look for another seed.
  tab = open_room(with_notes(random_room(494), 494))
  expect tab.is_visible("There were too many wirings to try, so fewer changes may do.")
}
