// What works with nothing moved.
import json
import test_tabs { css }
import ./rules/bench { at, den, den_out_of_reach, den_with_a_trade, den_with_blue_loose }
import ./visit { open_example, open_room, outcomes, score, settle, today }
import ./rules/formats

with test_tabs

test "the den works as it is, and a room with no notes has no verdicts for today" {
  tab = open_room(den())
  expect score(tab) == "2 of 2 demands met in the plan, 2 today" and tab.count(css(".today")) == 0
  example = open_example()
  expect score(example) == "8 of 10 demands met" and example.count(css(".today")) == 0
}

test "a demand shows today's verdict where that differs from the plan's" {
  var doubtful = den()
  doubtful.cables[1].carries.set(:uhd, :unknown)
  (setup, verdict) = each(
    (den_with_blue_loose(), "Blocked"),
    (den_with_a_trade(), "Only 4K HDR"),
    (doubtful, "Only 1080p"),
  )
  tab = open_room(setup)
  expect score(tab) == "2 of 2 demands met in the plan, 1 today"
  expect outcomes(tab, "Game") == ["Works"] and today(tab, "Game") == [verdict]
  expect outcomes(tab, "Film") == ["Works"] and today(tab, "Film").is_empty()
}

test "today's verdicts pay no heed to pins or reach" {
  var setup = den_out_of_reach()
  setup.cables[2].input_pin = each(none, some(at(2, 1)))
  tab = open_room(setup)
  expect outcomes(tab, "Game") == ["Blocked"] and today(tab, "Game") == ["Works"]
  expect score(tab).ends_with(", 2 today")
}

test "nothing is said to work today once a change has made that untrue, even before the next plan" {
  var setup = den_out_of_reach()
  tab = open_room(setup)
  change = each(0..3)
  match change {
    0 => setup.cables[2].name = "Teal"
    1 => setup.cables[1].input_note = none
    else => setup.cables[1].carries = formats.only([])
  }

  tab.store(:local, "setup", json.encode(setup))
  expect score(tab) == "Planning…" and today(tab, "Game").is_empty() == (change > 0)
  settle()
  expect today(tab, "Film") == ["Works"] and today(tab, "Game").is_empty() == (change > 0)
}
