import json
import ../search/planner
import ./bench { at, cables, den, den_out_of_reach, device, everything, watch }

pub fn room() -> Setup {
  Setup {
    devices: [
      device(0, :console, outputs: [:hdmi]),
      device(1, :television, inputs: [:hdmi, :hdmi], outputs: [:optical]),
      device(2, :soundbar, inputs: [:optical]),
    ],
    cables: cables([:hdmi, :hdmi, :optical]),
    activities: [
      watch(0, 0, screens: [1], speakers: [2]),
      watch(1, 1, speakers: [2]),
      watch(2, 1, screens: [1]),
    ],
  }
}

pub const to_television = Link { cable: 0, output: at(0, 0), input: at(1, 0) }

pub fn after(changes: [Edit]) -> Setup {
  var setup = room()
  for change in changes { apply(edit setup, change) }
  setup
}

pub fn pins(cable: Cable) -> (Socket?, Socket?) { (cable.output_pin, cable.input_pin) }

test "a pin can't push another out of its port" {
  setup = after([:pin(to_television), :pin(Link { cable: 1, output: at(0, 0), input: at(1, 1) })])
  expect pins(setup.cables[0]) == (at(0, 0), at(1, 0))
  expect pins(setup.cables[1]) == (none, at(1, 1))
}

test "unpinning leaves the end that's out of reach" {
  far = Device { ..room().devices[1], is_out_of_reach: true }
  expect pins(after([:pin(to_television), :unpin(0)]).cables[0]) == (none, none)
  expect pins(after([:put_device(far), :pin(to_television), :unpin(0)]).cables[0])
    == (none, at(1, 0))
}

test "a cable that's pinned at both ends in its form has no end that stays" {
  half = Cable { ..room().cables[0], input_pin: at(1, 0) }
  var setup = after([:put_cable(half), :pin(to_television), :unpin(0)])
  apply(edit setup, :put_cable(Cable { ..setup.cables[0], output_pin: at(0, 0) }))
  apply(edit setup, :unpin(0))
  expect pins(setup.cables[0]) == (none, none)
}

pub fn notes(setup: Setup) -> List<(Socket?, Socket?)> {
  setup.cables.map(cable => (cable.output_note, cable.input_note))
}

pub fn den_after(change: Edit) -> Setup {
  var setup = den()
  apply(edit setup, change)
  setup
}

test "a note can't push another out of its port" {
  expect den_after(:put_cable(Cable { ..den().cables[2], input_note: at(2, 0) })) == den()
}

test "pins and reach neither set nor drop a note" {
  pinned = den_after(:pin(Link { cable: 2, output: at(0, 0), input: at(2, 1) }))
  expect pinned.cables.map(pins) == [(none, none), (none, none), (at(0, 0), at(2, 1))]
  far = den_after(:put_device(Device { ..den().devices[2], is_out_of_reach: true }))
  expect notes(pinned) == notes(den()) and notes(far) == notes(den())
}

test "an end that's out of reach is pinned where it is, but not once the offer has lapsed" {
  var setup = den_out_of_reach()
  lapse = each(0..5)
  match lapse {
    0 => setup.cables[0].input_pin = at(2, 1)
    1 => setup.cables[2].input_pin = at(2, 0)
    2 => setup.cables[0].input_note = none
    3 => setup.devices[2].is_out_of_reach = false
    else => {}
  }

  var expected = copy setup
  if lapse == 4 { expected.cables[0].input_pin = at(2, 0) }
  apply(edit setup, :pin_far_end(0, :input, at(2, 0)))
  expect setup == expected
}

test "an answer changes the thing that was asked about, and nothing else" {
  carriers: List<Carrier> = [
    :sender(1), :destination(1), :port(at(1, 0)), :port(at(1, 1)), :return_channel(at(1, 1)),
    :cable(1),
  ]
  asked = carriers[each(0..6)]
  var setup = room()
  setup.devices[1].ports[1].return_channel = everything()
  apply(edit setup, :answer(:support(asked, :atmos), :no))
  expect carriers.filter(carrier => setup.answer(carrier, :atmos) == :no) == [asked]
}

type Few = Int where 0 <= it <= 2

// An edit with so few ids to choose from that generated ones often touch the same thing.
type SmallEdit =
  | refit(device: Few, inputs: List<formats.Connector>)
  | remove(device: Few)
  | pin(cable: Few, from: (Few, Few), to: (Few, Few))
  | unpin(cable: Few)
  | note(cable: Few, from: (Few, Few), to: (Few, Few))
  | add_activity(source: Few, screen: Few)
  | remove_activity(activity: Few)
  | move_activity(activity: Few, before: Few?)
  | remove_cable(cable: Few)
  | buy_long_cable(to: (Few, Few))
  | buy_gadget(shop.Gadget)
  | answer(cable: Few, format: Format, answer: Answer)

fn SmallEdit.as_edit(self) -> Edit {
  match self {
    :refit(id, inputs) => :put_device(device(id, :television, inputs, [:hdmi]))
    :remove(id) => :remove_device(id)
    :pin(cable, from, to) => :pin(Link { cable, output: at(from.0, from.1), input: at(to.0, to.1) })
    :unpin(cable) => :unpin(cable)
    :note(id, from, to) => :put_cable(Cable {
      ..room().cables[id],
      output_note: at(from.0, from.1),
      input_note: at(to.0, to.1),
    })
    :add_activity(source, screen) => :put_activity(watch(unsaved, source, screens: [screen]))
    :remove_activity(id) => :remove_activity(id)
    :move_activity(id, before) => :move_activity(id, before)
    :remove_cable(id) => :remove_cable(id)
    :buy_long_cable(to) => :add_part(:long_cable(:hdmi, [at(to.0, to.1)]))
    :buy_gadget(gadget) => :add_part(:gadget(gadget, [:hdmi, :hdmi], false))
    :answer(id, format, answer) => :answer(:support(:cable(id), format), answer)
  }
}

fn SmallEdit.is_about(self, cable: Cable, socket: Socket) -> Bool {
  match self {
    :refit(id, _) | :remove(id) => id == socket.device
    :pin(id, _, _) | :unpin(id) | :note(id, _, _) | :remove_cable(id) => id == cable.id
    else => false
  }
}

test "any edits leave a setup that's consistent and can be planned" (changes: List<SmallEdit>) {
  setup = after(changes.map(change => change.as_edit()))
  expect is_consistent(setup)
  expect planner.propose(setup).plan.setup == setup
}

// A setup that couldn't be read back would be replaced by the example on the next visit.
test "any edits leave a setup that reads back as it was saved" (changes: List<SmallEdit>) {
  setup = after(changes.map(change => change.as_edit()))
  expect json.try_decode<Setup>(json.encode(setup)) == setup
}

fn check_pins(changes: [SmallEdit]) {
  var setup = after([:pin(to_television)])
  for change in changes {
    before = copy setup.cables
    apply(edit setup, change.as_edit())
    for cable in before {
      for end in Direction.all {
        socket = cable.pin(end) else continue
        expect change.is_about(cable, socket) or setup.cable(cable.id)?.pin(end) == socket
      }
    }
  }
}

test "a pin lasts until its own cable or device is changed" (changes: List<SmallEdit>) {
  check_pins(changes)
}

test "a long cable that's bought for a pinned port doesn't free the pin that's there" {
  check_pins([:buy_long_cable((1, 0))])
}

// A button can be pressed twice before the next plan is drawn, or on a plan that's out of date.
type Press = pin | pin_elsewhere | unpin | reload | rename

test "no presses in the wiring list free or move the one end that was pinned in a form" (
  buried: Direction,
  far_device: Few,
  presses: List<Press>,
) {
  var cable = copy room().cables[0], start = room()
  socket = if buried == :output { at(0, 0) } else { at(1, 0) }
  cable.set_pin(buried, socket)
  start.devices[0].ports.push(Port.output(1, "Out 2", :hdmi, everything()))
  start.devices[far_device].is_out_of_reach = true
  var setup = after([:replace_all(start), :put_cable(cable)])
  for press in presses {
    apply(edit setup, match press {
      :pin => :pin(to_television)
      :pin_elsewhere => :pin(Link { cable: 0, output: at(0, 1), input: at(1, 1) })
      :unpin => :unpin(0)
      :reload => :replace_all(json.decode<Setup>(json.encode(setup)))
      :rename => :put_cable(Cable { ..setup.cables[0], name: "Renamed" })
    })

    expect setup.cables[0].pin(buried) == socket
    if press == :unpin { expect pins(setup.cables[0]) == pins(cable) }
  }
}

test "an activity moves to just before another, or to the end" {
  moves: List<Edit> = [:move_activity(0, 2), :move_activity(2, 0), :move_activity(0, none)]
  expect moves.map(move => after([move]).activities.map(activity => activity.id))
    == [[1, 0, 2], [2, 0, 1], [1, 2, 0]]
}
