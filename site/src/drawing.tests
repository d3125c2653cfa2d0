// The drawing of the wiring.
import test_tabs { BrowserTab, css, role }
import ./visit { click, open_example }

with test_tabs

// The ids of the example's cables that show a signal.
fn carrying(tab: BrowserTab, medium: Str) -> List<Int> {
  [1, 2, 3, 4, 5, 6, 7, 8].filter(
    id => tab.count(css(".lead[data-cable='{id}']:has(.{medium})")) > 0
  )
}

test "the drawing has every device and each cable in use, and marks the bottlenecks" {
  tab = open_example()
  expect tab.count(css(".scene .device")) == 8 and tab.count(css(".lead")) == 7
  expect tab.count(css(".jack.plugged")) == 14 and tab.count(css(".scene .dim")) == 0
  expect tab.texts(css(".jack.blamed")) == ["HDMI out"]
  expect tab.texts(css(".device.blamed .name")) == ["Television"]
}

test "an activity's tab traces its picture and its sound" {
  tab = open_example()
  click(tab, role(:tab, "Gaming"))
  expect carrying(tab, "picture") == [2] and carrying(tab, "sound") == [2, 6]
  expect tab.texts(css(".tag:not(.dim)")) == ["Ultra HDMI", "Optical lead"]
  expect tab.texts(css(".device:not(.dim) .name")) == ["Console", "Old receiver", "Television"]
  expect tab.count(css(".jack.blamed")) == 0
}

test "the console's cable is drawn from its port to the television's first" {
  tab = open_example()
  cable = tab.bounding_box(css(".lead[data-cable='2'] .core"))
  from = tab.bounding_box(css(".jack[data-socket='2/1'] path"))
  to = tab.bounding_box(css(".jack[data-socket='7/1'] path"))

  // It runs down and to the right, so its ends are two corners of its box.
  for (x, y, jack) in [
    (cable.x, cable.y, from),
    (cable.x + cable.width, cable.y + cable.height, to),
  ] {
    expect jack.x < x < jack.x + jack.width and jack.y < y < jack.y + jack.height
  }
}

test "a click on a device in the drawing opens its form" {
  tab = open_example()
  click(tab, css(".device", showing: "Old receiver"))
  expect tab.value("Name") == "Old receiver"
}
