// What the page shows between a change and the plan for it.
import test_tabs { css }
import ./visit { click, open_example, outcomes, score, settings, settle }

with test_tabs

test "a format isn't promised once its port is marked no, even before the next plan is ready" {
  tab = open_example()
  click(tab, css(".device", showing: "Television"))
  click(tab, "HDMI 1 4K 120Hz: yes")
  tab.click("Save")
  expect score(tab) == "Planning…"
  expect outcomes(tab, "Gaming")[0] == "Checking…" and settings(tab, 2).is_empty()
  settle()
  expect outcomes(tab, "Gaming")[0] == "Only 1080p"
  expect settings(tab, 2)[0] == "Console Send 1080p + 5.1"
}
