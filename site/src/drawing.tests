import test_tabs { BrowserTab, css, role }
import ./visit { click, open_example }

with test_tabs

// The ids of the example's cables that show a signal.
fn carrying(tab: BrowserTab, medium: Str) -> List<Int> {
  [1, 2, 3, 4, 5, 6, 7, 8].filter(
    id => tab.count(css(".lead[data-cable='{id}']:has(.{medium})")) > 0
  )
}

test "the drawing has every device and each cable in use, and marks the bottlenecks" {
  tab = open_example()
  expect tab.count(css(".scene .device")) == 8 and tab.count(css(".lead")) == 7
  expect tab.count(css(".jack.plugged")) == 14 and tab.count(css(".scene .dim")) == 0
  expect tab.texts(css(".jack.blamed")) == ["HDMI out", "HDMI 1"]
  expect tab.texts(css(".device.blamed .name")) == ["Television"]
}

test "an activity's tab traces its picture and its sound" {
  tab = open_example()
  click(tab, role(:tab, "Gaming"))
  expect carrying(tab, "picture") == [2] and carrying(tab, "sound") == [2, 6]
  expect tab.texts(css(".tag:not(.dim)")) == ["Ultra HDMI", "Optical lead"]
  expect tab.texts(css(".device:not(.dim) .name")) == ["Console", "Old receiver", "Television"]
  expect tab.count(css(".jack.blamed")) == 0
}
