// The gear and rooms that tests share. Everything here supports every format until a test says
// otherwise, and its skills are unknown.
import ../example
import ./formats { Capabilities, Connector, Format, Skill }
import ./gear { Activity, Cable, Device, Kind, Port, Socket }
import ./plan { Plan }
import ./setup { Setup }

pub fn everything() -> Capabilities { formats.only(Format.all) }

pub fn every_skill() -> List<Skill> {
  [Skill.scale] + Connector.all.flat_map(from => Connector.all.map(to => Skill.convert(from, to)))
}

// A device's ports are numbered from 0, with the inputs first.
pub fn device(id: Int, kind: Kind, inputs: [Connector] = [], outputs: [Connector] = []) -> Device {
  var ports = List<Port>()
  for at, connector in inputs {
    ports.push(Port.input(ports.size, "In {at + 1}", connector, everything()))
  }

  for at, connector in outputs {
    ports.push(Port.output(ports.size, "Out {at + 1}", connector, everything()))
  }

  Device { id, name: kind.label, kind, sends: everything(), plays: everything(), ports }
}

pub fn cables(connectors: [Connector]) -> List<Cable> {
  List.filled_by(connectors.size, id => Cable {
    id,
    name: "Cable {id}",
    connector: connectors[id],
    carries: everything(),
  })
}

// An activity that wants 4K and 5.1.
pub fn watch(id: Int, source: Int, screens: [Int] = [], speakers: [Int] = []) -> Activity {
  Activity { id, name: "Show {id}", source, picture: :uhd, screens, sound: :surround, speakers }
}

pub fn at(device_id: Int, port: Int) -> Socket { Socket { device: device_id, port } }

// The format that each demand gets.
pub fn delivered(plan: Plan) -> List<Format?> {
  plan.setup.demands().map(demand => plan.route(demand)?.format)
}

// A console, a television and one cable between them.
pub fn direct() -> Setup {
  Setup {
    devices: [device(0, :console, outputs: [:hdmi]), device(1, :television, inputs: [:hdmi])],
    cables: cables([:hdmi]),
    activities: [watch(0, 0, screens: [1])],
  }
}

// A cable box and a console, with an input of the television and a cable for each.
pub fn two_players() -> Setup {
  Setup {
    devices: [
      device(0, :tuner, outputs: [:hdmi]),
      device(1, :console, outputs: [:hdmi]),
      device(2, :television, inputs: [:hdmi, :hdmi]),
    ],
    cables: cables([:hdmi, :hdmi]),
    activities: [watch(0, 0, screens: [2]), watch(1, 1, screens: [2])],
  }
}

// The streamer's sound can get to the soundbar only back out of the television's first input.
pub fn one_arc_port(television_inputs: [Connector] = [:hdmi]) -> Setup {
  var setup = Setup {
    devices: [
      device(0, :streamer, outputs: [:hdmi]),
      device(1, :television, inputs: television_inputs),
      device(2, :soundbar, outputs: [:hdmi]),
    ],
    cables: cables([:hdmi, :hdmi]),
    activities: [watch(0, 0, speakers: [2])],
  }

  setup.activities[0].sound = :stereo
  for id in [1, 2] { setup.devices[id].ports[0].return_channel = everything() }
  setup
}

// A splitter sends a console's 4K to a television, and its 7.1 to a receiver that takes only 1080p.
pub fn split_room() -> Setup {
  var setup = Setup {
    devices: [
      Device { ..device(0, :console, outputs: [:hdmi]), name: "Console" },
      device(1, :television, inputs: [:hdmi]),
      device(2, :receiver, inputs: [:hdmi]),
      Device { ..device(3, :box, inputs: [:hdmi], outputs: [:hdmi, :hdmi]), name: "Splitter" },
    ],
    cables: cables([:hdmi, :hdmi, :hdmi]),
    activities: [Activity { ..watch(0, 0, screens: [1], speakers: [2]), sound: :lossless }],
  }

  for format in [Format.uhd, :uhd_hdr, :uhd_120] {
    setup.devices[2].ports[0].carries.set(format, :no)
  }

  setup
}

// With the console pinned to the splitter, no plan can wire around that.
pub fn pinned_split_room() -> Setup {
  var setup = split_room()
  (setup.cables[0].output_pin, setup.cables[0].input_pin) = (at(0, 0), at(3, 0))
  setup
}

// Red joins the player to HDMI 1 today, Blue joins the console to HDMI 2, and Green is spare.
pub fn den() -> Setup {
  var setup = Setup {
    devices: [
      Device { ..device(0, :disc_player, outputs: [:hdmi]), name: "Player" },
      Device { ..device(1, :console, outputs: [:hdmi]), name: "Console" },
      device(2, :television, inputs: [:hdmi, :hdmi]),
    ],
    cables: cables([:hdmi, :hdmi, :hdmi]),
    activities: [
      Activity { ..watch(0, 0, screens: [2]), name: "Film" },
      Activity { ..watch(1, 1, screens: [2]), name: "Game" },
    ],
  }

  for id, name in ["Red", "Blue", "Green"] { setup.cables[id].name = name }
  for id in [0, 1] {
    setup.devices[id].ports[0].name = "HDMI out"
    setup.devices[2].ports[id].name = "HDMI {id + 1}"
    (setup.cables[id].output_note, setup.cables[id].input_note) = (at(id, 0), at(2, id))
  }

  setup.devices[2].ports[1].carries.set(:uhd_120, :no)
  setup
}

pub fn den_with_blue_loose() -> Setup {
  var setup = den()
  setup.cables[1].input_note = none
  setup
}

// Only Game is wanted, in 4K 120Hz, which takes Blue and the port that Red is in.
pub fn den_with_red_in_the_way() -> Setup {
  var setup = den()
  setup.activities = [Activity { ..setup.activities[1], picture: :uhd_120 }]
  setup.cables[0].carries.set(:uhd_120, :no)
  setup
}

// Game wants 4K 120Hz, which only HDMI 1 takes, so two ends have to trade ports.
pub fn den_with_a_trade() -> Setup {
  var setup = den()
  setup.activities[1].picture = :uhd_120
  setup
}

pub fn den_out_of_reach() -> Setup {
  var setup = den()
  setup.devices[2].is_out_of_reach = true
  setup
}

// The example room, as it might be wired today.
pub fn wired_example() -> Setup {
  var setup = example.living_room()
  notes = [
    (0, at(6, 6), at(8, 1)),
    (2, at(1, 1), at(6, 1)),
    (1, at(2, 1), at(7, 1)),
    (3, at(3, 1), at(7, 2)),
    (4, at(4, 1), at(7, 3)),
    (5, at(7, 4), at(6, 3)),
    (7, at(5, 1), at(6, 5)),
  ]
  for (cable, output, input) in notes {
    (setup.cables[cable].output_note, setup.cables[cable].input_note) = (output, input)
  }

  setup
}

// A player's 1080p can get to the projector only by entering a receiver as component.
pub fn component_room() -> Setup {
  Setup {
    devices: [
      Device { ..device(0, :disc_player, outputs: [:component]), name: "Player" },
      device(1, :receiver, inputs: [:component], outputs: [:hdmi]),
      device(2, :projector, inputs: [:hdmi]),
    ],
    cables: cables([:component, :hdmi]),
    activities: [Activity { ..watch(0, 0, screens: [2]), picture: :hd }],
  }
}
