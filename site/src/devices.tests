// The devices' cards and forms, and removing a device.
import test_tabs { BrowserTab, css, wait }
import ./rules/bench { den }
import ./rules/setup { Setup }
import ./search/rooms { small_room }
import ./visit {
  bottlenecks, click, click_each, nothing_to_move, open_example, open_room, outcomes, saved, score,
  settings, to_move, wiring,
}

with test_tabs

fn card(tab: BrowserTab, name: Str) -> List<Text> {
  tab.texts(css(".gear[aria-label='{name}'] :is(p, h4)"))
}

test "a room is built from nothing, and works only once its last blank is filled" {
  set_time_limit(120s)
  tab = open_room(Setup.empty())
  click_each(tab, ["Describe your gear", "Add device", "Game console", "Sends out all of these"])
  click_each(tab, ["Add output", "HDMI out", "HDMI out all of these", "Save"])
  click_each(tab, ["Add device", "Television", "Shows and plays 1080p: unknown"])
  click_each(tab, ["Add input", "HDMI in", "Save", "Hookup", "Add activity"])
  tab.type("Name", "Games")
  click_each(tab, ["Picture on Television", "Save"])
  expect bottlenecks(tab) == [
    "No spare HDMI cable can carry 1080p between Game console and Television.",
    "It’s unknown whether Television’s HDMI in can carry 1080p.",
  ]
  click_each(tab, ["Television’s HDMI in can carry 1080p", "Add HDMI cable"])
  expect score(tab) == "1 of 1 demand met"
  expect wiring(tab) == ["New HDMI cable: Game console · HDMI out > Television · HDMI in"]
}

test "a device's card says what it and each port support, with inputs apart from outputs" {
  tab = open_example()
  click_each(tab, ["Your gear", "Edit Television", "Add another HDMI 3", "Remove HDMI 1", "Save"])
  expect card(tab, "Television") == [
    "Shows and plays 1080p 4K 4K HDR 4K 120Hz Stereo",
    "Passes on Stereo 5.1?",
    "Inputs",
    "HDMI 2 1080p 4K 4K HDR Stereo 5.1 7.1 Atmos",
    "HDMI 2 ARC Stereo 5.1",
    "HDMI 3 1080p 4K? Stereo 5.1 7.1",
    "HDMI 4 1080p 4K? Stereo 5.1 7.1",
    "Outputs",
    "Optical out Stereo 5.1",
  ]
  expect card(tab, "Turntable") == ["Sends out Stereo", "Outputs", "RCA out Stereo"]
}

test "a receiver's form sets its scaling and the conversions of its ports, and its card shows them" {
  set_time_limit(120s)
  tab = open_example()
  click_each(tab, ["Your gear", "Edit Old receiver", "Remove Coaxial", "Add input", "Component in"])
  click_each(tab, ["Can scale the picture down or drop it: unknown", "RCA to HDMI: unknown"])
  click_each(tab, ["RCA to HDMI: yes", "Component to HDMI: unknown", "Component to HDMI: yes"])
  click_each(tab, ["Component to HDMI: no", "Optical to HDMI: unknown", "Save"])
  tab.reload()
  click(tab, "Your gear")
  expect tab.texts(css(".gear .skill")) == [
    "Can scale the picture down or drop it: yes",
    "Optical to HDMI: yes",
    "RCA to HDMI: no",
    "Component to HDMI: unknown",
  ]
  click(tab, "Edit Television")
  expect tab.count(css("dialog .skill")) == 0
}

test "marking a port ARC opens a way back for the television's sound" {
  tab = open_example()
  click_each(tab, ["Your gear", "Edit Old receiver", "Remove Optical", "Save"])
  expect score(tab) == "7 of 10 demands met"
  click_each(tab, [
    "Edit Old receiver",
    "HDMI out is marked ARC or eARC",
    "HDMI out ARC Stereo: unknown",
    "Save",
  ])
  click_each(tab, ["Edit Television", "Add another HDMI 1", "Save", "Hookup"])
  expect settings(tab, 3).has("Old receiver ARC on HDMI out")
}

test "a port that replaces a removed one doesn't inherit its pin" {
  tab = open_example()
  click_each(tab, ["Your gear", "Edit Projector", "Remove HDMI", "Add input", "HDMI in"])
  click_each(tab, ["HDMI in all of these", "Save", "Hookup"])
  expect bottlenecks(tab).has("Projector is out of reach of loose cables.")
  click(tab, "Add Long cable to Projector’s HDMI in")
  expect outcomes(tab, "Film night")[0] == "Works"
}

test "removing a player says which activities go with it, and can be undone" {
  tab = open_example()
  click_each(tab, ["Your gear", "Edit Console", "Remove"])
  expect tab.is_visible("The device is removed, with 1 activity that needed it. You can undo that.")
  expect score(tab) == "7 of 8 demands met"
  click(tab, "Undo")
  expect score(tab) == "8 of 10 demands met"
}

test "removing a screen or a receiver says which activities lose demands, and can be undone" {
  four = "4 demands from Film night, Gaming, Series and Live sport"
  (name, lost) = each(
    ("Television", four),
    ("Projector", "1 demand from Film night"),
    ("Old receiver", "1 activity that needed it, and {four}"),
  )
  tab = open_example()
  click_each(tab, ["Your gear", "Edit {name}", "Remove"])
  expect tab.is_visible("The device is removed, with {lost}. You can undo that.")
  click(tab, "Undo")
  expect score(tab) == "8 of 10 demands met"
}

test "removing the only screen takes every activity with it, and leaves nothing to move" {
  tab = open_room(den())
  click_each(tab, ["Your gear", "Edit Television", "Remove"])
  expect tab.is_visible(
    "The device is removed, with 2 activities that needed it. You can undo that."
  )
  click(tab, "Hookup")
  expect score(tab) == "" and to_move(tab) == nothing_to_move
  click(tab, "Undo")
  expect score(tab) == "2 of 2 demands met in the plan, 2 today" and tab.is_disabled("Undo")
}

// These rooms have screens that are also speakers or sources, and ids that are out of order.
test "whichever device is removed, the message accounts for every demand that goes" {
  set_time_limit(120s)
  before = small_room(u32(each(0..3)))
  tab = open_room(before)
  click(tab, "Your gear")
  for at in 1..=before.devices.size {
    click_each(tab, [css(".gear:nth-child({at}) header button"), "Remove"])
    after = saved(tab)
    notice = tab.texts(css(".toast")).join("")
    gone = before.activities.count(activity => after.activity(activity.id) is none)
    lost = before.demands().filter(
      demand => after.activity(demand.activity) is not none and not after.demands().has(demand)
    )
    expect notice.contains(if gone > 0 { " {gone} activit" } else { "activit" }) == (gone > 0)
    expect notice.contains(" {lost.size} demand") == not lost.is_empty()
    named = before.activities.filter(activity => notice.contains(activity.name))
    expect named == before.activities.filter(it => lost.any(demand => demand.activity == it.id))
    expect named == named.sorted_by(activity => notice.find_bytes(activity.name) else 0)
    tab.press("ctrl+z")
    wait(6s)
  }
}

test "two ports can't share a name" {
  tab = open_example()
  click_each(tab, ["Your gear", "Edit Television"])
  tab.type(css("#port-2"), "HDMI 1")
  click(tab, "Save")
  expect tab.is_visible("Another port is called “HDMI 1”.")
}
