// What the page shows between a change and the plan for it.
import json
import test_tabs { css }
import ./rules/bench { at, cables, device, watch }
import ./rules/edits { Edit }
import ./rules/gear { Activity, Device }
import ./rules/setup { Setup }
import ./rules/wiring { Link }
import ./visit { click, open_example, open_room, outcomes, score, settings, settle }

with test_tabs

test "a format isn't promised once its port is marked no, even before the next plan is ready" {
  tab = open_example()
  click(tab, css(".device", showing: "Television"))
  click(tab, "HDMI 1 4K 120Hz: yes")
  tab.click("Save")
  expect score(tab) == "Planning…"
  expect outcomes(tab, "Gaming")[0] == "Checking…" and settings(tab, 2).is_empty()
  settle()
  expect outcomes(tab, "Gaming")[0] == "Only 1080p"
  expect settings(tab, 2)[0] == "Console Send 1080p + 5.1"
}

test "the last plan shows only for as long as it's true of the gear" {
  set_time_limit(300s)
  var setup = Setup {
    devices: [
      device(0, :console, outputs: [:hdmi]),
      device(1, :television, inputs: [:hdmi, :hdmi]),
    ],
    cables: cables([:hdmi]),
    activities: [watch(0, 0, screens: [1])],
  }

  changes: List<(Edit, Bool)> = [
    (:answer(:support(:cable(0), :atmos), :no), true),
    (:pin(Link { cable: 0, output: at(0, 0), input: at(1, 0) }), true),
    (:add_part(:cable(:hdmi)), true),
    (:answer(:support(:sender(0), :uhd), :unknown), false),
    (:answer(:support(:port(at(0, 0)), :uhd), :no), false),
    (:answer(:support(:cable(0), :uhd), :unknown), false),
    (:answer(:support(:destination(1), :uhd), :no), false),
    (:pin(Link { cable: 0, output: at(0, 0), input: at(1, 1) }), false),
    (:put_device(Device { ..setup.devices[1], is_out_of_reach: true }), false),
    (:put_activity(Activity { ..setup.activities[0], picture: :hd }), false),
    (:remove_cable(0), false),
  ]
  (change, is_still_true) = changes[each(0..changes.size)]
  tab = open_room(setup)
  edits.apply(edit setup, change)
  tab.store(:local, "setup", json.encode(setup))
  expect score(tab) == "Planning…"
  for part in [
    css(".outcome .good"), css(".scene"), css(".wiring"), css(".pin"), css(".settings"),
  ] {
    expect tab.is_visible(part) == is_still_true
  }
}

test "the last suggestions keep their room until the next are ready, but can't be seen or added" {
  tab = open_example()
  height = tab.bounding_box(css(".layers")).height
  expect tab.is_visible("Add HDMI splitter")
  tab.click("Pin Coaxial lead")
  expect tab.texts(css(".layers")) == ["Trying cables, splitters and switches…"]
  expect not tab.is_visible("Add HDMI splitter")
    and tab.bounding_box(css(".layers")).height == height
  settle()
  expect tab.is_visible("Add HDMI splitter")
}
