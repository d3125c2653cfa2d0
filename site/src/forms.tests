// A file can hold what no form would offer. The forms still have to show it, or it can't be undone.
import test_tabs { css, role }
import ./rules/bench { device, everything, watch }
import ./rules/formats { Connector }
import ./rules/gear { Kind }
import ./rules/setup { Setup }
import ./visit { click, open_room }

with test_tabs

fn one_of_each_kind() -> Setup {
  Setup { ..Setup.empty(), devices: Kind.all.map(kind => device(Int(kind), kind)) }
}

test "an activity's form shows its source and every target, whatever kind of device each is" {
  set_time_limit(120s)
  var setup = one_of_each_kind()
  ids = setup.devices.map(it => it.id)
  setup.activities = ids.map(id => watch(id, id, screens: [id], speakers: ids))
  tab = open_room(setup)
  for source in setup.devices {
    click(tab, "Edit Show {source.id}")
    expect tab.value(role(:field, "Source")) == "{source.id}"
    expect tab.count(css("dialog input:checked")) == 1 + ids.size
    expect tab.is_checked("Picture on {source.name}") and tab.is_checked("Sound on {source.name}")
    click(tab, "Cancel")
  }
}

test "a device's form shows every port that's marked ARC, whatever its kind and plug" {
  set_time_limit(120s)
  var setup = Setup.empty()
  for kind in Kind.all {
    var marked = device(Int(kind), kind, outputs: Connector.all)
    for edit port in marked.ports { port.return_channel = everything() }
    setup.devices.push(marked)
  }

  tab = open_room(setup)
  click(tab, "Your gear")
  for marked in setup.devices {
    click(tab, "Edit {marked.name}")
    expect tab.count(css("dialog .port input:checked")) == marked.ports.size
    click(tab, "Cancel")
  }
}
