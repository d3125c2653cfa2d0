// The page fits a window of any width, however long the names are.
import test_tabs { css }
import ./example
import ./search/rooms { with_notes }
import ./visit { click, open_example, open_room, settle }

with test_tabs

test "both screens and the widest form fit a phone" {
  tab = open_example()
  tab.resize(390, 800)
  expect not tab.overflows_horizontally(css("html"))
  click(tab, "Your gear")
  expect not tab.overflows_horizontally(css("html"))
  expect not tab.bounding_box("Edit Flat HDMI").overlaps(tab.bounding_box("Add another Flat HDMI"))
  click(tab, "Edit Television")
  expect not tab.overflows_horizontally(css("dialog.editor"))
}

test "a device's long name doesn't push its port out of the wiring list" {
  var setup = example.living_room()
  setup.devices[6].name = "Samsung QE65 QN90B television"
  expect not open_room(setup).overflows_horizontally(css(".wiring td"))
}

test "no long name is cut off in a list or a card, at any width" {
  set_time_limit(120s)
  var setup = example.living_room()
  more = " that came from the old flat in 2019"
  for edit cable in setup.cables { cable.name += more }
  for edit activity in setup.activities { activity.name += more }
  for edit device in setup.devices {
    device.name += more
    for edit port in device.ports { port.name += more }
  }

  tab = open_room(if each(false, true) { with_notes(setup, 1) } else { setup })
  for screen in ["Hookup", "Your gear"] {
    click(tab, screen)
    for width in [390, 800, 1280] {
      tab.resize(width, 800)
      settle()
      for part in ["html", "td", "h3", ".tiles p", ".activity", ".moving"] {
        expect tab.count(css(part)) == 0 or not tab.overflows_horizontally(css(part))
      }
    }
  }
}
