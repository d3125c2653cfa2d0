// Helpers for page tests.
import json
import test_tabs { BrowserTab, css, open_blank_tab, wait }
import ./example
import ./rules/setup { Setup }

pub fn open_example() -> BrowserTab { open_room(example.living_room()) }

pub fn open_room(setup: Setup) -> BrowserTab {
  tab = open_blank_tab()
  tab.store(:local, "setup", json.encode(setup))
  tab.visit("/")
  settle()
  tab
}

// Waits for the workers, and until the next press can't be taken for half of a double one.
pub fn settle() { wait(500ms) }

pub fn click(tab: BrowserTab, label: Str) {
  tab.click(label)
  settle()
}

pub fn click_each(tab: BrowserTab, labels: [Str]) {
  for label in labels { click(tab, label) }
}

pub fn saved(tab: BrowserTab) -> Setup {
  json.try_decode<Setup>(tab.stored(:local, "setup") else "") else panic("a setup is saved")
}

pub fn score(tab: BrowserTab) -> Text { tab.texts(css(".score")).join("") }

pub fn outcomes(tab: BrowserTab, activity: Str) -> List<Text> {
  tab.texts(css(".activity[aria-label='{activity}'] .outcome"))
}

// Today's verdicts, which show only where they differ from the plan's.
pub fn today(tab: BrowserTab, activity: Str) -> List<Text> {
  tab.texts(css(".activity[aria-label='{activity}'] .today .mark"))
}

pub fn bottlenecks(tab: BrowserTab) -> List<Text> { tab.texts(css(".bottleneck p")) }

// Each cable in the plan, with its two ends.
pub fn wiring(tab: BrowserTab) -> List<Text> {
  cells = tab.texts(css(".wiring tbody td"))
  cells.chunks(4).map(row => "{row[0]}: {row[1]} > {row[2]}")
}

// The count under "What to move", and then the steps.
pub fn to_move(tab: BrowserTab) -> List<Text> { tab.texts(css(".moving :is(.count, ol .step)")) }

pub const nothing_to_move: List<Text> = ["There’s nothing to move."]

// Where the cable list says that each cable is today.
pub fn plugged_in(tab: BrowserTab) -> List<Text> {
  click(tab, "Your gear")
  places = tab.texts(css(".cables tbody td:nth-child(5)"))
  click(tab, "Hookup")
  places
}

// The lines of one activity's card of settings, counting from 1.
pub fn settings(tab: BrowserTab, number: Int) -> List<Text> {
  tab.texts(css(".settings:nth-child({number}) p"))
}
