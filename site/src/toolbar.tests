// Undo, starting over, files, and what's kept in the browser.
import json
import test_tabs { css, open_tab }
import ./example
import ./rules/setup { Setup }
import ./visit {
  bottlenecks, click, click_each, open_example, open_room, outcomes, saved, score, settle, wiring,
}

with test_tabs

fn open_file(tab: test_tabs.BrowserTab, contents: [u8]) {
  tab.add_file("room.json", "application/json", contents)
  tab.type(css("input[type=file]"), "room.json")
  settle()
}

test "undo and redo step through changes, by button and by key" {
  tab = open_example()
  expect tab.is_disabled("Undo")
  click(tab, "Television can send out 5.1")
  click(tab, "Start over")
  click(tab, "With an empty room")
  expect tab.count(css(".activity")) == 0
  click(tab, "Undo")
  expect score(tab) == "9 of 10 demands met"
  tab.press("ctrl+z")
  settle()
  expect score(tab) == "8 of 10 demands met" and tab.is_disabled("Undo")
  click(tab, "Redo")
  expect score(tab) == "9 of 10 demands met"
}

test "starting over gives an empty room or the example, says so, and can be undone" {
  tab = open_example()
  click_each(tab, ["Start over", "With an empty room"])
  expect tab.is_visible("The room is empty. Undo brings back what you had.")
  expect tab.is_visible("An empty room") and score(tab) == "" and tab.count(css(".welcome")) == 0
  click(tab, "Your gear")
  expect tab.is_visible("You have no cables yet.")

  click_each(tab, ["Hookup", "Start over", "With the example"])
  expect tab.is_visible("This is the example. Undo brings back what you had.")
  expect tab.is_visible(css(".welcome")) and score(tab) == "8 of 10 demands met"
  click(tab, "Undo")
  expect tab.is_visible("An empty room") and saved(tab) == Setup.empty()
}

test "a change in another tab is planned here too, and can't be undone from here" {
  tab = open_example()
  click(tab, "Television can send out 5.1")
  other = open_tab("/")
  settle()
  click(other, "Add Two-output switch")
  expect score(tab) == "10 of 10 demands met" and tab.is_disabled("Undo")
}

test "a saved file opens again" {
  tab = open_example()
  click(tab, "Television can send out 5.1")
  click(tab, "Save to a file")
  click(tab, "Undo")
  open_file(tab, tab.downloads()[0].body)
  expect score(tab) == "9 of 10 demands met"
}

const first_saved_example: [u8] = embed "first_saved_example.json"

test "the example opens as it was saved before devices had skills, from storage or from a file" {
  set_time_limit(120s)
  tab = open_room(Setup.empty())
  if each(true, false) {
    open_file(tab, first_saved_example)
  } else {
    tab.store(:local, "setup", first_saved_example.utf8_lossy())
    tab.reload()
    settle()
  }

  expect score(tab) == "8 of 10 demands met"
  expect outcomes(tab, "Film night") == ["Works", "Blocked", "Works"]
  expect outcomes(tab, "Gaming") == ["Works", "Only Stereo"]
  expect bottlenecks(tab) == [
    "Blu-ray player’s HDMI out is taken by the cable to Projector.",
    "It’s unknown whether Television can send out 5.1.",
  ]
  click(tab, "Your gear")
  expect tab.count(css(".skill")) == 4 and tab.count(css(".skill.unknown")) == 4
}

test "a file that's damaged or inconsistent changes nothing" {
  var clashing = example.living_room()
  clashing.cables[1].input_pin = clashing.cables[0].input_pin
  tab = open_example()
  contents: List<Text> = ["not a setup", `{"name": "some other JSON"}`, json.encode(clashing)]
  open_file(tab, contents[each(0..3)])
  expect tab.is_visible("That file isn’t a setup from this page.")
  expect score(tab) == "8 of 10 demands met"
}

test "two ports that a file gives one name are told apart in the wiring" {
  var muddled = example.living_room()
  muddled.devices[6].ports[2].name = "HDMI 1"
  tab = open_example()
  open_file(tab, json.encode(muddled))
  expect tab.is_visible("Opened. Undo brings back what you had.")
  expect wiring(tab).count(row => row.ends_with("Television · HDMI 1")) == 1
}

test "the page owns up when it can't read what was saved" {
  tab = open_example()
  tab.store(:local, "setup", "[")
  tab.reload()
  expect tab.is_visible("Your saved setup couldn’t be read, so this is the example.")
}

test "the browser asks before a reload loses a form's changes, and not once they're saved" {
  set_time_limit(120s)
  tab = open_example()
  click_each(tab, ["Your gear", "Edit Television"])
  steps: List<Text> = ["Passes on 5.1: unknown", "Save"]
  taken = each(0..3)
  click_each(tab, steps[..taken])
  tab.reload()
  expect tab.browser_messages().has("Leave site?") == (taken == 1)
}

test "the browser asks before a reload for as long as the setup couldn't be stored" {
  set_time_limit(120s)
  tab = open_example()
  tab.set_storage_full(true)
  click(tab, "Pin RCA pair")
  is_still_full = each(true, false)
  tab.set_storage_full(is_still_full)
  click(tab, "Pin Coaxial lead")
  tab.reload()
  expect tab.browser_messages().has("Leave site?") == is_still_full
}
