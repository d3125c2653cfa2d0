import test_tabs { css }
import ./example
import ./visit { click, open_example, open_room, outcomes, score }

with test_tabs

test "the parts that help are listed with the best first, and a trade-off is spelled out" {
  tab = open_example()
  expect tab.texts(css(".suggestion h3"))
    == ["Two-output switch", "HDMI splitter", "Audio extractor"]
  expect tab.texts(css(".suggestion:nth-child(2) p")) == [
    "One input, copied to two outputs. Get it with 1 HDMI cable.",
    "Gains 4K HDR on Television for Film night",
    "Loses 4K HDR on Television for Series",
  ]
  click(tab, "Add HDMI splitter")
  expect outcomes(tab, "Film night") == ["Works", "Works", "Works"]
  expect outcomes(tab, "Series") == ["Blocked", "Works"]
}

test "two parts in turn meet every demand" {
  tab = open_example()
  click(tab, "Add Two-output switch")
  expect score(tab) == "9 of 10 demands met" and tab.is_visible("One more part")
  click(tab, "Add Audio extractor")
  expect score(tab) == "10 of 10 demands met" and not tab.is_visible("One more part")
}

test "the page says when no part helps" {
  var setup = example.living_room()
  setup.activities = setup.activities[4..]
  setup.activities[0].sound = :atmos
  expect open_room(setup)
    .is_visible("No single cable, splitter, switch or extractor was found to help.")
}
