// A double press counts once, though the first press may bring another button to the same spot.
import test_tabs { BrowserTab, css, wait }
import ./rules/bench { at, den, wired_example }
import ./rules/setup { Setup }
import ./visit { bottlenecks, click, open_room, outcomes, saved, score, settle, to_move }

with test_tabs

type Means = mouse | finger | key

// The second press is on the same spot of the screen, or on whatever then has the focus.
fn press_twice(tab: BrowserTab, target: Str, means: Means, gap: Duration) {
  tab.hover(target)
  tab.focus(target)
  box = tab.bounding_box(target)
  press_spot(tab, box, means)
  wait(gap)
  press_spot(tab, box, means)
  settle()
}

fn press_spot(tab: BrowserTab, box: test_tabs.BoundingBox, means: Means) {
  match means {
    :mouse => {
      tab.pointer_down()
      tab.pointer_up()
    }
    :finger => {
      page = tab.bounding_box(css("html"))
      (x, y) = (box.x + box.width / 2.0 - page.x, box.y + box.height / 2.0 - page.y)
      tab.finger_down(css("html"), x, y)
      tab.finger_up()
    }
    :key => tab.press("enter")
  }
}

const double_presses: List<(Means, Duration)> = [(:mouse, 100ms), (:finger, 200ms), (:key, 300ms)]

const player_can = "Player’s HDMI out can carry 4K"

fn den_with_blanks() -> Setup {
  var setup = den().without_notes()
  setup.activities.truncate(1)
  for socket in [at(0, 0), at(2, 0), at(2, 1)] {
    setup.devices[socket.device].ports[socket.port].carries.set(:uhd, :unknown)
  }

  setup
}

fn den_with_no_cables() -> Setup { Setup { ..den(), cables: [] } }

fn den_out_of_reach() -> Setup {
  var setup = den()
  setup.devices[2].is_out_of_reach = true
  setup
}

test "a double press on “It can” answers one question" {
  (means, gap) = each(double_presses)
  tab = open_room(den_with_blanks())
  press_twice(tab, player_can, means, gap)
  var answered = den_with_blanks()
  answered.devices[0].ports[0].carries.set(:uhd, :yes)
  expect saved(tab) == answered and outcomes(tab, "Film") == ["Only 1080p"]
  expect bottlenecks(tab)[0] == "It’s unknown whether Television’s HDMI 1 can carry 4K."
  click(tab, "Undo")
  expect saved(tab) == den_with_blanks() and tab.is_disabled("Undo")
}

test "two presses that are a second apart both count" {
  tab = open_room(den_with_blanks())
  press_twice(tab, player_can, each(Means.all), 1s)
  expect outcomes(tab, "Film") == ["Works"]
}

test "a double press on “Done” ticks off one step" {
  set_time_limit(120s)
  (means, gap) = each(double_presses)
  tab = open_room(wired_example())
  tab.resize(390, 800)
  press_twice(tab, "Done: Unplug Braided HDMI from Blu-ray player · HDMI out", means, gap)
  expect score(tab) == "8 of 10 demands met in the plan, 6 today"
  expect to_move(tab)[..2]
    == ["3 changes", "Move In-wall HDMI from Old receiver · HDMI out to Blu-ray player · HDMI out"]
}

test "a double press on “Add” adds one part, and says so once" {
  (means, gap) = each(double_presses)
  tab = open_room(den_with_no_cables())
  press_twice(tab, "Add HDMI cable", means, gap)
  expect saved(tab).cables.size == 1 and score(tab) == "1 of 2 demands met"
  expect tab.texts(css(".toast")) == ["HDMI cable is now in your gear."]
}

// Blue's offer takes the place of Red's only until the next suggestions push it down, and in a test
// those come at once. So the second press follows it.
test "a double press on “Pin it there” pins one end" {
  tab = open_room(den_out_of_reach())
  tab.click("Pin Red to Television · HDMI 1")
  wait(each(100ms, 200ms, 300ms))
  click(tab, "Pin Blue to Television · HDMI 2")
  expect saved(tab).cables.map(cable => cable.input_pin) == [at(2, 0), none, none]
  expect score(tab) == "1 of 2 demands met in the plan, 2 today"
  expect tab.is_visible("Pin Blue to Television · HDMI 2")
}
