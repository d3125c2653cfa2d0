// Adding, changing and removing activities.
import test_tabs { css, role }
import ./rules/bench { split_room }
import ./visit { bottlenecks, click, open_example, open_room, outcomes, score, settings }

with test_tabs

test "a new activity is planned as soon as it's saved" {
  tab = open_example()
  click(tab, "Add activity")
  tab.type("Name", "Cartoons")
  tab.type(role(:field, "Source"), "Streamer")
  tab.type(role(:field, "Picture"), "4K")
  tab.click("Picture on Television")
  tab.click("Sound on Television")
  click(tab, "Save")
  expect score(tab) == "10 of 12 demands met"
  expect settings(tab, 6) == ["Streamer Send 4K + Stereo", "Television HDMI 2"]
}

test "an activity needs a name, and somewhere to play" {
  tab = open_example()
  click(tab, "Add activity")
  click(tab, "Save")
  expect tab.is_visible("Give the activity a name.")
  tab.type("Name", "Nothing")
  click(tab, "Save")
  expect tab.is_visible("Tick at least one screen or speaker.")
  click(tab, "Cancel")
  expect tab.count(css(".activity")) == 5 and tab.is_disabled("Undo")
}

test "changing what an activity wants changes its bottleneck" {
  tab = open_example()
  click(tab, "Edit Film night")
  tab.click("Picture on Television")
  tab.type(role(:field, "Sound"), "Atmos")
  click(tab, "Save")
  expect outcomes(tab, "Film night") == ["Works", "Only 5.1"]
  expect bottlenecks(tab)[0] == "Old receiver can’t play Atmos."
}

test "Escape asks before it throws away a half-filled form" {
  tab = open_example()
  click(tab, "Edit Records")
  tab.type("Name", "Vinyl")
  tab.press("escape")
  click(tab, "Keep editing")
  expect tab.value("Name") == "Vinyl"
  tab.press("escape")
  click(tab, "Discard")
  click(tab, "Edit Records")
  expect tab.value("Name") == "Records"
}

test "removing the activity that's being traced shows all the cables again" {
  tab = open_example()
  click(tab, role(:tab, "Records"))
  click(tab, "Edit Records")
  click(tab, "Remove")
  expect score(tab) == "7 of 9 demands met" and tab.count(css(".scene .dim")) == 0
}

test "a picture that a file asks for on a player can be unticked" {
  var setup = split_room()
  setup.activities[0].screens.push(0)
  tab = open_room(setup)
  click(tab, "Edit Show 0")
  expect tab.is_checked("Picture on Console")
  tab.click("Picture on Console")
  expect not tab.is_checked("Picture on Console")
  click(tab, "Save")
  expect tab.texts(css(".wanted")) == ["4K on Television", "7.1 on Receiver"]
}
