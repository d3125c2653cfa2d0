import ./bench { at, cables, device, everything, split_room, watch }
import ./formats { Answer, Format }
import ./routes { Hop }

// A disc player feeds a television through a receiver.
fn chain() -> Setup {
  Setup {
    devices: [
      device(0, :disc_player, outputs: [:hdmi, :optical]),
      device(1, :receiver, inputs: [:hdmi, :optical], outputs: [:hdmi]),
      device(2, :television, inputs: [:hdmi, :hdmi]),
    ],
    cables: cables([:hdmi, :hdmi, :optical, :hdmi]),
    activities: [watch(0, 0, screens: [2], speakers: [1])],
  }
}

const first = Link { cable: 0, output: at(0, 0), input: at(1, 0) }
const second = Link { cable: 1, output: at(1, 2), input: at(2, 0) }
const optical = Link { cable: 2, output: at(0, 1), input: at(1, 1) }

fn route(demand_index: Int, links: [Link]) -> Route {
  demand = chain().demands()[demand_index]
  Route { demand, format: demand.format, hops: links.map(link => Hop { link }) }
}

fn accepts_picture(setup: Setup) -> Bool {
  Plan.checked(setup, [first, second], [route(0, [first, second])]) is not none
}

test "a sound plan is accepted, and gives the inputs to select" {
  proposed = [route(0, [first, second]), route(1, [first])]
  plan = Plan.checked(chain(), [first, second], proposed) else panic("refused")
  expect chain().demands().all(demand => plan.meets(demand))
  expect plan.input_setting(0, 1) == at(1, 0) and plan.input_setting(0, 2) == at(2, 0)
  expect plan.input_setting(0, 0) is none and plan.input_setting(1, 1) is none
}

test "a no or a blank anywhere on the path is refused" {
  answer = each(Answer.no, Answer.unknown)
  var setup = chain()
  match each(0..9) {
    0 => setup.devices[0].sends.set(:uhd, answer)
    1 => setup.devices[0].ports[0].carries.set(:uhd, answer)
    2 => setup.cables[0].carries.set(:uhd, answer)
    3 => setup.devices[1].ports[0].carries.set(:uhd, answer)
    4 => setup.devices[1].sends.set(:uhd, answer)
    5 => setup.devices[1].ports[2].carries.set(:uhd, answer)
    6 => setup.cables[1].carries.set(:uhd, answer)
    7 => setup.devices[2].ports[0].carries.set(:uhd, answer)
    else => setup.devices[2].plays.set(:uhd, answer)
  }

  expect not accepts_picture(setup)
}

test "a change of plug is accepted only on a yes to that very conversion, and playing needs none" {
  var setup = Setup { ..chain(), activities: [watch(0, 0, speakers: [2, 1])] }
  setup.devices[1].set_skill(:convert(:hdmi, :optical), :yes)
  answer = each(Answer.all)
  setup.devices[1].set_skill(:convert(:optical, :hdmi), answer)
  passed = Route { ..route(1, [optical, second]), demand: setup.demands()[0] }
  expect (Plan.checked(setup, [optical, second], [passed]) is not none) == (answer == :yes)
  expect Plan.checked(setup, [optical], [route(1, [optical])]) is not none
}

// The split room's 7.1 goes through the splitter, with or without the picture.
fn accepts_split(setup: Setup, picture: Format?) -> Bool {
  trunk = Link { cable: 0, output: at(0, 0), input: at(3, 0) }
  to_screen = Link { cable: 1, output: at(3, 1), input: at(1, 0) }
  to_speakers = Link { cable: 2, output: at(3, 2), input: at(2, 0) }
  [shown, heard] = setup.demands() else panic("not two")
  var routes: List<Route> = [
    Route {
      demand: heard,
      format: :lossless,
      hops: [Hop { link: trunk }, Hop { link: to_speakers }],
    },
  ]
  if picture is some(format) {
    routes.push(Route {
      demand: shown,
      format,
      hops: [Hop { link: trunk }, Hop { link: to_screen }],
    })
  }

  Plan.checked(setup, [trunk, to_screen, to_speakers], routes) is not none
}

test "sound is refused where the picture that it's inside can't go, unless that's scaled" {
  var setup = split_room()
  answer = each(Answer.all)
  setup.devices[3].set_skill(:scale, answer)
  setup.devices[2].set_skill(:scale, :yes)
  expect accepts_split(setup, :uhd) == (answer == :yes)
  expect accepts_split(setup, :hd) and accepts_split(setup, none)

  setup.cables[2].carries.set(:hd, :unknown)
  expect accepts_split(setup, :hd) == (answer == :yes)
}

test "a route that is broken, stops short or isn't plugged in is refused" {
  expect Plan.checked(chain(), [first, second], [route(0, [second])]) is none
  expect Plan.checked(chain(), [first, second], [route(0, [first])]) is none
  expect Plan.checked(chain(), [first], [route(0, [first, second])]) is none
}

test "a route that nobody asked for is refused" {
  var setup = chain()
  match each(0..5) {
    0 => setup.activities.clear()
    1 => setup.activities[0].id = 1
    2 => setup.activities[0].source = 2
    3 => setup.activities[0].screens.clear()
    else => setup.activities[0].picture = :uhd_hdr
  }

  expect not accepts_picture(setup)
}

test "only a humbler picture can stand in for a picture, and a humbler sound for a sound" {
  for (wanted, accepted) in [
    (route(0, [first, second]), [Format.hd, :uhd]),
    (route(1, [first]), [Format.stereo, :surround]),
  ] {
    expect Format.all.filter(
      format => Plan.checked(chain(), [first, second], [Route { ..wanted, format }]) is not none
    ) == accepted
  }
}

test "a television can't hear its own apps by way of the receiver" {
  var setup = Setup { ..chain(), activities: [watch(0, 2, speakers: [1, 2])] }
  setup.devices[1].ports[2].return_channel = everything()
  setup.devices[2].ports[0].return_channel = everything()
  (out, back) = (Hop { link: second, is_return: true }, Hop { link: second })
  one_way = Route { demand: setup.demands()[0], format: :surround, hops: [out] }
  round_trip = Route { demand: setup.demands()[1], format: :surround, hops: [out, back] }
  expect Plan.checked(setup, [second], [one_way]) is not none
  expect Plan.checked(setup, [second], [round_trip]) is none
}

test "a shared port, a reused cable and a wrong plug are refused" {
  expect Plan.checked(chain(), [second, Link { ..second, cable: 3, input: at(2, 1) }], []) is none
  expect Plan.checked(chain(), [first, Link { ..second, cable: 0 }], []) is none
  expect Plan.checked(chain(), [Link { ..first, cable: 2 }], []) is none
}

test "a device can't be on two inputs in one activity" {
  links = [first, second, optical]
  expect Plan.checked(chain(), links, [route(1, [optical])]) is not none
  expect Plan.checked(chain(), links, [route(0, [first, second]), route(1, [optical])]) is none
}

test "a pin holds its cable and its port" {
  var moved = chain(), displaced = chain()
  moved.cables[1].input_pin = at(2, 1)
  displaced.cables[3].input_pin = at(2, 0)
  expect not accepts_picture(moved) and not accepts_picture(displaced)
}

test "only a pinned cable gets to a device that's out of reach" {
  var setup = chain()
  setup.devices[2].is_out_of_reach = true
  expect not accepts_picture(setup)
  setup.cables[1].input_pin = at(2, 0)
  expect accepts_picture(setup)
}
