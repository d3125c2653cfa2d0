// What the page asks before it trusts a device to scale or convert.
import test_tabs { BrowserTab, css }
import ./rules/bench { component_room }
import ./visit { bottlenecks, click, open_room, outcomes }

with test_tabs

fn answers(tab: BrowserTab) -> List<Text> { tab.texts(css(".question button")) }

test "a picture goes from component to HDMI only once the receiver is known to convert it" {
  tab = open_room(component_room())
  expect outcomes(tab, "Show 0") == ["Blocked"] and answers(tab) == ["It can", "It can’t"]
  expect bottlenecks(tab) == ["It’s unknown whether Receiver can convert Component to HDMI."]
  expect tab.texts(css(".device.blamed .name")) == ["Receiver"]
  click(tab, "Receiver can convert Component to HDMI")
  expect outcomes(tab, "Show 0") == ["Works"]

  for label in ["Undo", "Receiver can’t convert Component to HDMI"] { click(tab, label) }
  expect outcomes(tab, "Show 0") == ["Blocked"] and answers(tab).is_empty()
  expect bottlenecks(tab) == ["Receiver can’t convert Component to HDMI."]
}
