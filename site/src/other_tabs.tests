// One tab mustn't undo another's work without asking.
import json
import test_tabs { BrowserTab, open_tab }
import ./rules/edits { Edit }
import ./rules/setup { Setup }
import ./visit { click, open_example, outcomes, settle }

with test_tabs

fn saved(tab: BrowserTab) -> Setup {
  json.try_decode<Setup>(tab.stored(:local, "setup") else "") else panic("a setup is saved")
}

fn change_elsewhere(tab: BrowserTab, changes: [Edit], is_heard: Bool = true) {
  var setup = saved(tab)
  for change in changes { edits.apply(edit setup, change) }
  tab.store(:local, "setup", json.encode(setup), is_heard: is_heard)
  settle()
}

test "saving a form that was left open doesn't take back an answer from another tab" {
  set_time_limit(120s)
  tab = open_example()
  for label in ["Your gear", "Edit Television"] { click(tab, label) }
  tab.type("Name", "Telly")
  other = open_tab("/")
  settle()
  click(other, "Television can send out 5.1")

  click(tab, "Save")
  expect outcomes(other, "Gaming") == ["Works", "Works"]
  click(tab, "Keep editing")
  expect tab.value("Name") == "Telly"
  for label in ["Save", "Go ahead"] { click(tab, label) }
  expect outcomes(other, "Gaming") == ["Works", "Only Stereo"]
  expect tab.is_visible("Edit Telly")
}

test "a form doesn't drop its activity because another tab removed its only screen" {
  tab = open_example()
  click(tab, "Add activity")
  tab.type("Name", "Slides")
  tab.click("Picture on Projector")
  change_elsewhere(tab, [:remove_device(8)])
  click(tab, "Save")
  expect tab.is_visible("Tick at least one screen or speaker.")
}

test "Undo in a tab that was frozen doesn't erase what another did meanwhile" {
  tab = open_example()
  click(tab, "Pin RCA pair")
  change_elsewhere(tab, [:add_part(:cable(:rca))], is_heard: false)
  click(tab, "Undo")
  expect saved(tab).cables.size == 9
}
