// The "Done" button beside each step.
import json
import test_tabs { BrowserTab, css }
import ./rules/bench {
  at, den, den_with_a_trade, den_with_blue_loose, den_with_red_in_the_way, wired_example,
}
import ./search/big_room { big_room }
import ./search/rooms { with_notes }
import ./visit {
  click, nothing_to_move, open_room, outcomes, plugged_in, score, settle, to_move, today,
}

with test_tabs

const plug_blue = "Plug Blue into Television · HDMI 2"
const unplug_red = "Unplug Red from Television · HDMI 1"
const move_blue = "Move Blue from Television · HDMI 2 to Television · HDMI 1"

fn tick(tab: BrowserTab, step: Str) { click(tab, "Done: {step}") }

fn tick_first(tab: BrowserTab) { tick(tab, to_move(tab)[1]) }

test "the last step leaves nothing to move, and lasts through a reload" {
  tab = open_room(den_with_blue_loose())
  tick(tab, plug_blue)
  if each(false, true) {
    tab.reload()
    settle()
  }

  expect score(tab) == "2 of 2 demands met in the plan, 2 today" and to_move(tab) == nothing_to_move
  expect plugged_in(tab)[1] == "Console · HDMI out to Television · HDMI 2"
}

test "unplugging one end leaves the other noted, and can be undone and redone" {
  tab = open_room(den_with_red_in_the_way())
  tick(tab, unplug_red)
  expect plugged_in(tab)[0] == "Player · HDMI out" and today(tab, "Game") == ["Only 4K HDR"]
  expect to_move(tab) == ["1 change", move_blue]
  click(tab, "Undo")
  expect to_move(tab) == ["2 changes", unplug_red, move_blue] and tab.is_disabled("Undo")
  click(tab, "Redo")
  expect to_move(tab) == ["1 change", move_blue]
}

test "a trade of ports is ticked off in three presses, and each undo takes back one" {
  tab = open_room(den_with_a_trade())
  var saved = List<Text?>()
  for (changes, count, met) in [("2 changes", 3, 1), ("2 changes", 2, 0), ("1 change", 1, 1)] {
    expect to_move(tab)[0] == changes and tab.count(css(".moving li")) == count
    expect score(tab) == "2 of 2 demands met in the plan, {met} today"
    saved.push(tab.stored(:local, "setup"))
    tick_first(tab)
  }

  expect score(tab) == "2 of 2 demands met in the plan, 2 today" and to_move(tab) == nothing_to_move
  for before in reverse saved {
    click(tab, "Undo")
    expect tab.stored(:local, "setup") == before
  }
}

test "a pinned cable takes another's place, and no pin changes" {
  var setup = den()
  setup.cables[2].input_pin = at(2, 1)
  tab = open_room(setup)
  expect to_move(tab)[0] == "4 changes"
  for _ in 0..4 { tick_first(tab) }
  expect plugged_in(tab)[1..] == ["", "Console · HDMI out to Television · HDMI 2"]
  click(tab, "Your gear")
  expect tab.texts(css(".cables tbody td:nth-child(4)")) == ["", "", "Television · HDMI 2"]
}

test "today's verdicts follow each press in the wired example" {
  tab = open_room(wired_example())
  tick(tab, "Unplug Braided HDMI from Blu-ray player · HDMI out")
  expect to_move(tab)[0] == "3 changes" and score(tab) == "8 of 10 demands met in the plan, 6 today"
  tick(tab, "Move In-wall HDMI from Old receiver · HDMI out to Blu-ray player · HDMI out")
  expect to_move(tab)[0] == "2 changes" and score(tab) == "8 of 10 demands met in the plan, 7 today"

  // The projector gets today what it does in the plan, so only the 5.1 has a verdict of its own.
  expect outcomes(tab, "Film night") == ["Works", "Blocked", "Works"]
  expect today(tab, "Film night") == ["Blocked"]
  expect tab.texts(css("li:has(> .today) .wanted")) == ["5.1 on Old receiver"]
}

test "the last step can be done first, and the rest print without their buttons" {
  tab = open_room(wired_example())
  rest = copy to_move(tab)[1..4]
  tick(tab, "Plug Coaxial lead into Old receiver · Coaxial")
  expect to_move(tab)[0] == "3 changes" and to_move(tab)[1..] == rest
  expect score(tab) == "8 of 10 demands met in the plan, 7 today"
  expect plugged_in(tab)[6] == "Old receiver · Coaxial"
  expect rest.all(step => tab.is_visible("Done: {step}"))
  tab.set_printing(true)
  expect tab.texts(css(".moving li")) == rest and not tab.is_visible(css(".moving button"))
}

test "a part's changes are counted from where the press left things" {
  var setup = den()
  setup.cables.truncate(2)
  setup.cables[0].input_note = none
  setup.cables[1].carries.set(:uhd, :no)
  tab = open_room(setup)

  // A new cable takes four changes to replace Blue, and Red's loose end is the fifth.
  expect tab.texts(css(".changes")).first() == "Takes 5 changes from today’s wiring"
  tick(tab, "Plug Red into Television · HDMI 1")
  expect tab.texts(css(".changes")).first() == "Takes 4 changes from today’s wiring"
}

test "a step whose port is still taken says so, and waits" {
  setup = den_with_red_in_the_way()
  tab = open_room(setup)
  reason = "That port is taken until step 1 is done."
  expect tab.texts(css(".moving li:nth-child(2) .waiting")) == [reason]
  expect tab.attribute("Done: {move_blue}", "aria-description") == reason
  expect tab.is_disabled("Done: {move_blue}") and not tab.is_disabled("Done: {unplug_red}")
  tab.focus("Done: {move_blue}")
  tab.press("enter")
  settle()
  expect tab.stored(:local, "setup") == json.encode(setup) and tab.is_disabled("Undo")
  tick(tab, unplug_red)
  expect tab.count(css(".waiting")) == 0
  tick(tab, move_blue)
  expect to_move(tab) == nothing_to_move
}

test "“Done” does nothing while the plan is out of date, even if the tab hasn't heard so" {
  var setup = den_with_blue_loose()
  tab = open_room(setup)
  setup.activities[0].name = "Matinee"
  is_heard = each(true, false)
  tab.store(:local, "setup", json.encode(setup), is_heard: is_heard)
  expect tab.is_disabled("Done: {plug_blue}") == is_heard
  tab.focus("Done: {plug_blue}")
  tab.press("enter")
  settle()
  expect tab.stored(:local, "setup") == json.encode(setup) and tab.is_disabled("Undo")
  expect to_move(tab) == ["1 change", plug_blue]
}

test "on a phone, the buttons are big enough for a thumb, and the list stays in sight" {
  tab = open_room(wired_example())
  tab.resize(390, 800)
  tab.focus(css(".moving li:nth-child({each(1, 4)}) button"))
  settle()
  boxes = tab.bounding_boxes(css(".moving button"))
  expect boxes.size == 4 and boxes.all(box => box.width >= 44.0 and box.height >= 44.0)
  for index in 1..4 {
    expect boxes[index].y >= boxes[index - 1].y + boxes[index - 1].height + 8.0
  }

  expect not tab.overflows_horizontally(css("html"))

  // The suggested parts, just above, are worked out again after each press.
  top = tab.bounding_box(css(".moving")).y
  for _ in 0..3 {
    below = tab.bounding_box(css(".wiring")).y
    tab.click("Done: {to_move(tab)[1]}")
    expect score(tab) == "Planning…" and (tab.bounding_box(css(".wiring")).y - below).abs() < 1.0
    settle()
    expect (tab.bounding_box(css(".moving")).y - top).abs() < 1.0
  }
}

test "the focus stays in the list, so the keyboard can go on to the next step" {
  tab = open_room(den_with_red_in_the_way())
  tab.focus("Done: {unplug_red}")
  tab.press("enter")
  settle()
  expect tab.is_focused("Done: {move_blue}")
  tab.press("enter")
  settle()
  expect to_move(tab) == nothing_to_move and tab.is_focused(css(".moving .panel"))
  tab.press("ctrl+z")
  settle()
  expect to_move(tab) == ["1 change", move_blue]
}

test "a second press, before the next plan is ready, ticks off nothing more" {
  tab = open_room(den_with_red_in_the_way())
  tab.double_click("Done: {unplug_red}")
  settle()
  expect to_move(tab) == ["1 change", move_blue]
}

test "unplugging the only end that's noted leaves no steps, and the page says where to go on" {
  var setup = den_with_red_in_the_way().without_notes_or_goal()
  setup.cables[0].input_note = at(2, 0)
  is_last = each(true, false)
  if not is_last { setup.cables[0].output_note = at(0, 0) }
  tab = open_room(setup)
  tick(tab, unplug_red)
  expect tab.is_visible("What to move") != is_last
  expect tab.is_visible("Nothing is plugged in now, so carry on from “Plug it in”.") == is_last
}

test "where fewer changes may do, the steps that are left outlast a reload, an undo and a redo" {
  set_time_limit(300s)
  tab = open_room(with_notes(big_room(10), 7))
  before = to_move(tab)
  expect before[0] == "12 changes"
  expect tab.is_visible("There were too many wirings to try, so fewer changes may do.")
  tick_first(tab)
  after = to_move(tab)
  expect after.size < before.size
  click(tab, "Undo")
  expect to_move(tab) == before
  click(tab, "Redo")
  tab.reload()
  settle()
  expect to_move(tab) == after and score(tab).starts_with("19 of 20")
}
