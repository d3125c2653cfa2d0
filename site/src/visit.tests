// Helpers for page tests.
import json
import test_tabs { BrowserTab, css, open_blank_tab, wait }
import ./example
import ./rules/setup { Setup }

pub fn open_example() -> BrowserTab { open_room(example.living_room()) }

pub fn open_room(setup: Setup) -> BrowserTab {
  tab = open_blank_tab()
  tab.store(:local, "setup", json.encode(setup))
  tab.visit("/")
  settle()
  tab
}

// Waits for the workers.
pub fn settle() { wait(200ms) }

pub fn click(tab: BrowserTab, label: Str) {
  tab.click(label)
  settle()
}

pub fn score(tab: BrowserTab) -> Text { tab.texts(css(".score")).join("") }

pub fn outcomes(tab: BrowserTab, activity: Str) -> List<Text> {
  tab.texts(css(".activity[aria-label='{activity}'] .outcome"))
}

pub fn bottlenecks(tab: BrowserTab) -> List<Text> { tab.texts(css(".bottleneck p")) }
