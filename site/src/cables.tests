// The list of cables, and a cable's form.
import test_tabs { BrowserTab, css, role }
import ./rules/bench { den }
import ./visit {
  bottlenecks, click, click_each, open_example, open_room, outcomes, score, settle, to_move, wiring,
}

with test_tabs

fn open_gear() -> BrowserTab {
  tab = open_example()
  click(tab, "Your gear")
  tab
}

fn row(tab: BrowserTab, name: Str) -> List<Text> {
  cells = tab.texts(css(".cables tbody td"))
  start = cells.find(name) else panic("no such cable")
  cells[start + 1..start + 4]
}

test "the list tells blanks from ticks, and shows the pins" {
  tab = open_gear()
  expect row(tab, "Mystery HDMI")
    == ["HDMI", "1080p 4K? 4K HDR? 4K 120Hz? Stereo 5.1 7.1 Atmos?", ""]
  expect row(tab, "In-wall HDMI")
    == ["HDMI", "1080p 4K 4K HDR Stereo 5.1 7.1 Atmos", "Projector · HDMI"]
}

test "a new cable is trusted with nothing until a format is ticked" {
  tab = open_gear()
  click_each(tab, ["Edit RCA pair", "Remove", "Add cable", "RCA cable", "Save"])
  expect score(tab) == "7 of 10 demands met"
  for (answer, met) in [("unknown", 8), ("yes", 7), ("no", 7), ("unknown", 8)] {
    click(tab, "Edit RCA cable")
    tab.click("Carries Stereo: {answer}")
    click(tab, "Save")
    expect score(tab) == "{met} of 10 demands met"
  }
}

test "burying the projector's cable behind the old receiver costs the film its 4K there" {
  tab = open_gear()
  click(tab, "Edit In-wall HDMI")
  tab.type(role(:field, "From the output"), "Old receiver · HDMI out")
  click(tab, "Save")
  click(tab, "Hookup")
  expect wiring(tab).has("In-wall HDMI: Old receiver · HDMI out > Projector · HDMI")
  expect outcomes(tab, "Film night") == ["Blocked", "Works", "Works"]
  expect bottlenecks(tab).has("Projector’s HDMI is taken by the pinned cable to Old receiver.")
}

test "a copy isn't pinned, and can't take its original's port or name" {
  tab = open_gear()
  click(tab, "Add another In-wall HDMI")
  expect row(tab, "In-wall HDMI 2")[2] == ""
  click(tab, "Edit In-wall HDMI 2")
  expect tab.count(css(".pins select:has(option[value='7/1'])")) == 1
  expect tab.count(css(".pins select:has(option[value='8/1'])")) == 0
  tab.type("Name", "In-wall HDMI")
  click(tab, "Save")
  expect tab.is_visible("Another cable is called “In-wall HDMI”.")
}

test "a cable's input end can be pinned, and freed again" {
  tab = open_gear()
  for (choice, pins) in [("Television · HDMI 3", "Television · HDMI 3"), ("Not pinned", "")] {
    click(tab, "Edit Flat HDMI")
    tab.type(role(:field, "To the input"), choice)
    click(tab, "Save")
    expect row(tab, "Flat HDMI")[2] == pins
  }
}

test "a stray space doesn't let two cables look alike" {
  tab = open_gear()
  click(tab, "Edit Ultra HDMI")
  tab.type("Name", "Flat HDMI 2 ")
  click_each(tab, ["Save", "Add another Flat HDMI"])
  expect tab.texts(css(".cables tbody td:first-child")).last() == "Flat HDMI 3"
  click(tab, "Edit Mystery HDMI")
  tab.type("Name", "Flat  HDMI")
  click(tab, "Save")
  expect tab.has_text(css("dialog"), "Another cable is called")
}

test "unpinning in the wiring list keeps the end that was pinned in the form, even after a reload" {
  set_time_limit(120s)
  tab = open_gear()
  click(tab, "Edit Flat HDMI")
  tab.type(role(:field, "To the input"), "Television · HDMI 3")
  click_each(tab, ["Save", "Hookup"])
  expect tab.texts(css("[aria-label='Pin Flat HDMI']")) == ["Pin other end"]
  click_each(tab, ["Pin Flat HDMI", "Pin Ultra HDMI", "Your gear"])
  expect row(tab, "Flat HDMI")[2] == "Television · HDMI 3 and Cable box · HDMI out"
  expect row(tab, "Ultra HDMI")[2] == "Television · HDMI 1 and Console · HDMI out"

  tab.reload()
  settle()
  click_each(tab, ["Pin Flat HDMI", "Pin Ultra HDMI", "Your gear"])
  expect row(tab, "Flat HDMI")[2] == "Television · HDMI 3"
  expect row(tab, "Ultra HDMI")[2] == ""
}

test "a spare takes the place of a removed cable, and removing a cable or an activity says so" {
  tab = open_room(den())
  click_each(tab, ["Your gear", "Edit Red", "Remove", "Hookup"])
  expect tab.is_visible("The HDMI cable is removed. You can undo that.")
  expect score(tab) == "2 of 2 demands met in the plan, 1 today"
  expect to_move(tab)
    == ["2 changes", "Plug Green into Player · HDMI out", "Plug Green into Television · HDMI 1"]

  click_each(tab, ["Undo", "Edit Game", "Remove"])
  expect tab.is_visible("The activity is removed. You can undo that.")
  expect score(tab) == "1 of 1 demand met in the plan, 1 today"
}
