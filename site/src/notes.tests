// Noting where the cables are today.
import test_tabs { BrowserTab, css, role }
import ./rules/bench { at, den }
import ./visit { click, click_each, open_room, settle }

with test_tabs

fn listed(tab: BrowserTab) -> List<Text> { tab.texts(css(".cables tbody td:nth-child(5)")) }

const red = "Player · HDMI out to Television · HDMI 1"
const blue = "Console · HDMI out to Television · HDMI 2"

fn offered(tab: BrowserTab) -> List<Text> {
  [1, 2].flat_map(field => tab.texts(css(".notes label:nth-of-type({field}) option")))
}

test "a spare cable is offered no full port, and a copy isn't plugged in" {
  tab = open_room(den())
  click_each(tab, ["Your gear", "Add another Red", "Edit Green"])
  expect offered(tab) == ["Not plugged in", "Not plugged in"]
  click(tab, "Cancel")
  expect listed(tab) == [red, blue, "", ""]
}

test "an end is offered each free port that it fits, even if that's pinned or out of reach" {
  var setup = den()
  setup.cables[1] = setup.cables[1].without_notes()
  setup.cables[2].output_pin = at(1, 0)
  setup.devices[2].is_out_of_reach = true
  tab = open_room(setup)
  click_each(tab, ["Your gear", "Edit Blue"])
  expect offered(tab)
    == ["Not plugged in", "Console · HDMI out", "Not plugged in", "Television · HDMI 2"]
}

test "a note is saved and undone like the rest, and sets no pin" {
  set_time_limit(120s)
  tab = open_room(den())
  click_each(tab, ["Your gear", "Edit Blue"])
  tab.type(role(:field, "Input end today"), "Not plugged in")
  click_each(tab, ["Save", "Edit Green"])
  tab.type(role(:field, "Input end today"), "Television · HDMI 2")
  click(tab, "Save")
  expect tab.texts(css(".cables tbody td:nth-child(4)")) == ["", "", ""]
  if each(true, false) {
    tab.reload()
    settle()
    click(tab, "Your gear")
    expect listed(tab) == [red, "Console · HDMI out", "Television · HDMI 2"]
  } else {
    for _ in 0..2 { click(tab, "Undo") }
    expect listed(tab) == [red, blue, ""]
  }
}
