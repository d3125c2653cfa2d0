// One tab mustn't undo another's work without asking.
import json
import test_tabs { BrowserTab, css, open_tab, role }
import ./example
import ./rules/bench { den }
import ./rules/edits { Edit }
import ./rules/gear { Activity, Cable, Device }
import ./visit { click, click_each, open_example, open_room, outcomes, saved, score, settle }

with test_tabs

fn change_elsewhere(tab: BrowserTab, changes: [Edit], is_heard: Bool = true) {
  var setup = saved(tab)
  for change in changes { edits.apply(edit setup, change) }
  tab.store(:local, "setup", json.encode(setup), is_heard: is_heard)
  settle()
}

test "saving a form that was left open doesn't take back an answer from another tab" {
  set_time_limit(120s)
  tab = open_example()
  click_each(tab, ["Your gear", "Edit Television"])
  tab.type("Name", "Telly")
  other = open_tab("/")
  settle()
  click(other, "Television can send out 5.1")

  click(tab, "Save")
  expect outcomes(other, "Gaming") == ["Works", "Works"]
  click(tab, "Keep editing")
  expect tab.value("Name") == "Telly"
  click_each(tab, ["Save", "Go ahead"])
  expect outcomes(other, "Gaming") == ["Works", "Only Stereo"]
  expect tab.is_visible("Edit Telly")
}

test "a form doesn't drop its activity because another tab removed its only screen" {
  tab = open_example()
  click(tab, "Add activity")
  tab.type("Name", "Slides")
  tab.click("Picture on Projector")
  change_elsewhere(tab, [:remove_device(8)])
  click(tab, "Save")
  expect tab.is_visible("Tick at least one screen or speaker.")
}

test "a form whose source another tab removed stays open until it's given a new one" {
  set_time_limit(120s)
  tab = open_room(den())
  click(tab, "Add activity")
  tab.type("Name", "Music")
  tab.type(role(:field, "Source"), "Player")
  tab.type(role(:field, "Sound"), "Stereo")
  tab.click("Sound on Television")
  other = open_tab("/")
  settle()
  click_each(other, ["Your gear", "Edit Player", "Remove"])

  click(tab, "Save")
  expect tab.is_visible("That source has been removed.") and tab.value("Name") == "Music"
  tab.type(role(:field, "Source"), "Console")
  click(tab, "Save")
  expect tab.texts(css(".activity h3")) == ["Game", "Music"]
  expect score(tab) == "2 of 2 demands met in the plan, 2 today"
}

test "Undo in a tab that was frozen doesn't erase what another did meanwhile" {
  tab = open_example()
  click(tab, "Pin RCA pair")
  change_elsewhere(tab, [:add_part(:cable(:rca))], is_heard: false)
  click(tab, "Undo")
  expect saved(tab).cables.size == 9
}

test "any form asks before it saves over or removes what another tab has changed, and only then" {
  set_time_limit(300s)
  room = example.living_room()
  changes: List<Edit> = [
    :put_device(Device { ..room.devices[1], name: "Newer" }),
    :put_cable(Cable { ..room.cables[1], name: "Newer" }),
    :put_activity(Activity { ..room.activities[1], name: "Newer" }),
  ]

  // These three have the same id.
  opened = each(0..3)
  is_same = each(true, false)
  tab = open_example()
  click(tab, ["Your gear", "Your gear", "Hookup"][opened])
  click(tab, ["Edit Console", "Edit Ultra HDMI", "Edit Gaming"][opened])
  tab.type("Name", "Older")
  change_elsewhere(tab, [changes[if is_same { opened } else { (opened + 1) % 3 }]])
  before = saved(tab)
  click(tab, each("Save", "Remove"))
  expect json.encode(saved(tab)).contains("Newer")
  expect (saved(tab) == before) == is_same
  expect tab.is_visible("Lose another tab’s changes to “Newer”?") == is_same
}

test "no steps in a tab that missed a change take that change back" {
  set_time_limit(300s)
  tab = open_example()
  click_each(tab, ["Pin RCA pair", "Pin Coaxial lead", "Undo"])
  change_elsewhere(tab, [:add_part(:cable(:rca))], is_heard: false)
  if each(false, true) { click(tab, "Pin Optical lead") }
  keys = each("ctrl+z", "ctrl+shift+z")
  for _ in 0..2 {
    tab.press(keys)
    settle()
    expect saved(tab).cables.size == 9
  }
}

test "looking for another tab's changes doesn't drop this one's when they couldn't be stored" {
  tab = open_example()
  tab.set_storage_full(true)
  click_each(tab, ["Television can send out 5.1", "Edit Records", "Remove"])
  expect score(tab) == "8 of 9 demands met"
  click(tab, "Undo")
  expect score(tab) == "9 of 10 demands met"
}
