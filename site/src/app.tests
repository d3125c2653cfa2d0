import test_tabs { css, open_tab }
import ./visit { bottlenecks, click, open_example, outcomes, score, settle }

with test_tabs

test "a first visit shows the example, with a verdict on each demand" {
  tab = open_tab("/")
  settle()
  expect score(tab) == "8 of 10 demands met" and tab.count(css(".lamps .lit")) == 8
  expect tab.texts(css(".wanted"))[..3]
    == ["4K HDR on Projector", "4K HDR on Television", "5.1 on Old receiver"]
  expect outcomes(tab, "Film night") == ["Works", "Blocked", "Works"]
  expect outcomes(tab, "Gaming") == ["Works", "Only Stereo"]
  expect bottlenecks(tab) == [
    "Blu-ray player’s HDMI out is taken by the cable to Projector.",
    "Television’s HDMI 1 is taken by the cable to Console.",
    "It’s unknown whether Television can send out 5.1.",
  ]
}

test "saying yes to a blank meets the demand, and lasts through a reload" {
  tab = open_example()
  click(tab, "Television can send out 5.1")
  expect outcomes(tab, "Gaming") == ["Works", "Works"]
  tab.reload()
  settle()
  expect score(tab) == "9 of 10 demands met"
}

test "saying no to a blank makes it a plain bottleneck" {
  tab = open_example()
  click(tab, "Television can’t send out 5.1")
  expect outcomes(tab, "Gaming") == ["Works", "Only Stereo"]
  expect bottlenecks(tab).last() == "Television can’t send out 5.1."
}
