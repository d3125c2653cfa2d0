import ./bench { at, den, watch }
import ./edits { after, den_after, notes, pins, to_television }

test "removing a device frees its pins, and drops the activities that can't do without it" {
  setup = after([:pin(to_television), :remove_device(0)])
  expect pins(setup.cables[0]) == (none, at(1, 0))
  expect setup.activities.map(activity => activity.id) == [1, 2]
  expect after([:remove_device(2)]).activities
    == [watch(0, 0, screens: [1]), watch(2, 1, screens: [1])]
}

test "removing a device or a port, or changing a plug, drops only the notes that no longer fit" {
  expect notes(den_after(:remove_device(0)))
    == [(none, at(2, 0)), (at(1, 0), at(2, 1)), (none, none)]

  var television = copy den().devices[2]
  match each(0..3) {
    0 => television.ports.truncate(1)
    1 => television.ports[1].connector = :component
    else => television.ports[1].direction = :output
  }

  expect notes(den_after(:put_device(television)))
    == [(at(0, 0), at(2, 0)), (at(1, 0), none), (none, none)]
  expect notes(den_after(:put_cable(Cable { ..den().cables[0], connector: :optical })))
    == [(none, none), (at(1, 0), at(2, 1)), (none, none)]
}
