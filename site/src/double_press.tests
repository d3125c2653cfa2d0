// A double press counts once, though the first press may bring another button to the same spot.
import test_tabs { BrowserTab, css, wait }
import ./rules/bench { at, cables, den, den_out_of_reach, device, everything, wired_example }
import ./rules/gear { Device, Port }
import ./rules/setup { Setup }
import ./visit { bottlenecks, click, open_room, outcomes, saved, score, settle, to_move }

with test_tabs

type Means = mouse | finger | key

// A point of the window.
data Spot { x: F64, y: F64 }

// Brings a button into sight, above where a toast would cover it, and gives it the focus.
fn aim_at(tab: BrowserTab, target: Str) -> Spot {
  tab.focus(target)
  tab.scroll_by(target, 0.0, max(0.0, tab.bounding_box(target).y - 600.0))
  settle()
  box = tab.bounding_box(target)
  Spot { x: box.x + box.width / 4.0, y: box.y + box.height / 2.0 }
}

// Presses whatever is now at a spot, or has the focus. The mouse makes single clicks, since Stet
// itself drops one that the browser calls the second of two, if it's on another control.
fn press(tab: BrowserTab, spot: Spot, means: Means) {
  page = tab.bounding_box(css("html"))
  match means {
    :mouse => {
      tab.point_at(css("html"), spot.x - page.x, spot.y - page.y)
      tab.pointer_down()
      tab.pointer_up()
    }
    :finger => {
      tab.finger_down(css("html"), spot.x - page.x, spot.y - page.y)
      tab.finger_up()
    }
    :key => tab.press("enter")
  }
}

fn press_twice(tab: BrowserTab, target: Str, means: Means, gap: Duration) {
  spot = aim_at(tab, target)
  press(tab, spot, means)
  wait(gap)
  press(tab, spot, means)
  settle()
}

const double_presses: List<(Means, Duration)> = [(:mouse, 100ms), (:finger, 200ms), (:key, 300ms)]

const player_can = "Player’s HDMI out can carry 4K"

fn den_with_blanks() -> Setup {
  var setup = den().without_notes_or_goal()
  setup.activities.truncate(1)
  for socket in [at(0, 0), at(2, 0), at(2, 1)] {
    setup.devices[socket.device].ports[socket.port].carries.set(:uhd, :unknown)
  }

  setup
}

fn den_with_no_cables() -> Setup { Setup { ..den(), cables: [] } }

fn den_with_one_cable() -> Setup { Setup { ..den(), cables: cables([:hdmi]) } }

test "a double press on “It can” answers one question" {
  (means, gap) = each(double_presses)
  tab = open_room(den_with_blanks())
  press_twice(tab, player_can, means, gap)
  var answered = den_with_blanks()
  answered.devices[0].ports[0].carries.set(:uhd, :yes)
  expect saved(tab) == answered and outcomes(tab, "Film") == ["Only 1080p"]
  expect bottlenecks(tab)[0] == "It’s unknown whether Television’s HDMI 1 can carry 4K."
  click(tab, "Undo")
  expect saved(tab) == den_with_blanks() and tab.is_disabled("Undo")
}

test "two presses that are a second apart both count" {
  tab = open_room(den_with_blanks())
  press_twice(tab, player_can, each(Means.all), 1s)
  expect outcomes(tab, "Film") == ["Works"]
}

test "a double press on “Done” ticks off one step" {
  set_time_limit(120s)
  (means, gap) = each(double_presses)
  tab = open_room(wired_example())
  tab.resize(390, 800)
  press_twice(tab, "Done: Unplug Braided HDMI from Blu-ray player · HDMI out", means, gap)
  expect score(tab) == "8 of 10 demands met in the plan, 6 today"
  expect to_move(tab)[..2]
    == ["3 changes", "Move In-wall HDMI from Old receiver · HDMI out to Blu-ray player · HDMI out"]
}

test "a double press on “Add” adds one part, and says so once" {
  (means, gap) = each(double_presses)
  tab = open_room(den_with_no_cables())
  press_twice(tab, "Add HDMI cable", means, gap)
  expect saved(tab).cables.size == 1 and score(tab) == "1 of 2 demands met"
  expect tab.count(css(".toast")) == 1 and tab.is_visible("HDMI cable is now in your gear.")
}

// Blue's offer takes the place of Red's only until the next suggestions push it down, and in a test
// those come at once. So the second press follows it.
test "a double press on “Pin it there” pins one end" {
  tab = open_room(den_out_of_reach())
  tab.click("Pin Red to Television · HDMI 1")
  wait(each(100ms, 200ms, 300ms))
  click(tab, "Pin Blue to Television · HDMI 2")
  expect saved(tab).cables.map(cable => cable.input_pin) == [at(2, 0), none, none]
  expect score(tab) == "1 of 2 demands met in the plan, 2 today"
  expect tab.is_visible("Pin Blue to Television · HDMI 2")
}

// Each button that answers a question, ticks off a step, adds a part or pins a far end.
fn offers(tab: BrowserTab) -> List<Text> {
  var found = List<Text>()
  for place in [
    ".activity[aria-label='Film'] .question:nth-of-type(1) button:nth-of-type(1)",
    ".activity[aria-label='Film'] .question:nth-of-type(1) button:nth-of-type(2)",
    ".moving li:first-child button",
    ".suggestion:first-child button",
    ".far:nth-of-type(1) button",
  ] {
    if tab.count(css(place)) > 0 { found.push(css(place)) }
  }

  found
}

// In some of these, one press takes a whole section away, and brings the wiring list to the spot.
fn rooms_with_offers() -> List<Setup> {
  var last_note = den().without_notes_or_goal()
  last_note.cables[2].input_note = at(2, 0)
  last_note.cables[2].carries.set(:uhd, :no)
  [den_with_blanks(), den_with_no_cables(), den_out_of_reach(), den_with_one_cable(), last_note]
}

test "whatever comes to the spot, a double press leaves the setup as one press does" {
  set_time_limit(120s)
  setup = each(rooms_with_offers())
  tab = open_room(setup)
  tab.resize(each(390, 1280), 800)
  expect not offers(tab).is_empty()
  for offer in offers(tab) {
    click(tab, offer)
    (once, notices) = (saved(tab), tab.texts(css(".toast")))
    take_back(tab)
    press_twice(tab, offer, :mouse, 200ms)
    expect once != setup and saved(tab) == once and tab.texts(css(".toast")) == notices
    take_back(tab)
    expect saved(tab) == setup and tab.is_disabled("Undo")
  }
}

// This waits for any toast to go.
fn take_back(tab: BrowserTab) {
  tab.press("ctrl+z")
  wait(6s)
}

test "a double press counts once though a button of the wiring list moves right to its spot" {
  tab = open_room(den_with_one_cable())
  tab.resize(390, 800)
  spot = aim_at(tab, "Add HDMI cable")
  press(tab, spot, :mouse)
  once = saved(tab)
  wait(100ms)
  target = each("Pin Cable 0", "It’s wired like this")
  box = tab.bounding_box(target)
  tab.scroll_by(target, 0.0, box.y + box.height / 2.0 - spot.y)
  wait(200ms)
  press(tab, Spot { x: spot.x + 6.0, y: spot.y - 6.0 }, :mouse)
  expect saved(tab) == once
  wait(200ms)
  press(tab, spot, :mouse)
  expect saved(tab) != once
}

fn room_with_every_offer() -> Setup {
  var setup = den_with_blanks()
  setup.devices.push(Device { ..device(3, :projector, inputs: [:hdmi]), is_out_of_reach: true })
  setup.devices[0].ports.push(Port.output(1, "Second out", :hdmi, everything()))
  setup.activities[0].screens.push(3)
  setup.cables[2].input_note = at(3, 0)
  setup
}

test "for half a second after any button that vanishes, no such button does anything" {
  set_time_limit(120s)
  tab = open_room(room_with_every_offer())
  expect offers(tab).size == 5
  tab.click(offers(tab)[each(0..5)])
  (once, notices) = (saved(tab), tab.texts(css(".toast")))
  wait(100ms)

  // Undo isn't held back, and with the first press undone, all five are there to press.
  tab.click("Undo")
  wait(100ms)
  for offer in offers(tab) { tab.click(offer) }
  wait(290ms)
  for offer in offers(tab) { tab.press_in(offer, "enter") }
  expect saved(tab) == room_with_every_offer() and tab.texts(css(".toast")) == notices
  expect tab.is_disabled("Undo")
  tab.click("Redo")
  expect saved(tab) == once
}

test "an ignored press doesn't lengthen the wait" {
  tab = open_room(den_with_no_cables())
  tab.click("Add HDMI cable")
  for (gap, count) in [(400ms, 1), (90ms, 1), (10ms, 2)] {
    wait(gap)
    tab.click("Add HDMI cable")
    expect saved(tab).cables.size == count
  }
}

test "a press that changes nothing starts no wait" {
  tab = open_room(wired_example())
  tab.press_in(css(".moving li:nth-child(2) button"), "enter")
  click(tab, css(".moving li:first-child button"))
  expect to_move(tab)[0] == "3 changes"
}

test "the wiring list isn't held back from a press that's meant for it" {
  tab = open_room(den_with_no_cables())
  is_by_key = each(true, false)
  for label in ["Add HDMI cable", "Pin New HDMI cable", "It’s wired like this"] {
    if is_by_key { tab.press_in(label, "enter") } else { tab.click(label) }
    wait(100ms)
  }

  expect saved(tab).cables[0].is_pinned() and saved(tab).has_notes()
}
