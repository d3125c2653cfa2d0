// The page as a whole: a first visit, README.md's example, and random use. A test of one part of
// the page goes in the file that's named for that part.
import test_tabs { css, open_tab }
import ./search/rooms { with_notes }
import ./visit { bottlenecks, click, open_example, open_room, outcomes, score, settle }

with test_tabs

test "a first visit shows the example, with a verdict on each demand" {
  tab = open_tab("/")
  settle()
  expect score(tab) == "8 of 10 demands met" and tab.count(css(".lamps .lit")) == 8
  expect tab.texts(css(".wanted"))[..3]
    == ["4K HDR on Projector", "4K HDR on Television", "5.1 on Old receiver"]
  expect outcomes(tab, "Film night") == ["Works", "Blocked", "Works"]
  expect outcomes(tab, "Gaming") == ["Works", "Only Stereo"]
  expect bottlenecks(tab) == [
    "Blu-ray player’s HDMI out is taken by the cable to Projector.",
    "It’s unknown whether Television can send out 5.1.",
  ]
}

test "the example in README.md runs as it's told" {
  tab = open_tab("/")
  settle()
  expect score(tab) == "8 of 10 demands met"
  expect tab.texts(css(".activity[aria-label='Gaming'] .wanted"))[1] == "5.1 on Old receiver"
  expect outcomes(tab, "Gaming")[1] == "Only Stereo"
  expect tab.is_visible("It’s unknown whether Television can send out 5.1.")
  click(tab, css("button", text: "It can"))
  expect outcomes(tab, "Gaming")[1] == "Works" and score(tab) == "9 of 10 demands met"
  expect tab.is_visible("One more part")
  click(tab, "Add Two-output switch")
  expect score(tab) == "10 of 10 demands met"
  expect tab.is_visible("Plug it in") and tab.is_visible("Set the inputs")
}

test "random clicks and typing don't break the page" {
  set_time_limit(120s)
  open_example().run_random_steps(80)
}

test "random clicks and typing don't break the page in a room with notes" {
  set_time_limit(120s)
  open_room(with_notes(example.living_room(), 1)).run_random_steps(80)
}
