// The room that a first visit shows: a projector, a television, an older receiver and five players,
// with too few good ports among them.
import ./rules/formats { Format, only }
import ./rules/gear { Activity, Cable, Device, Kind, Port, Socket }
import ./rules/setup { Setup }

const blu_ray = 1
const console = 2
const streamer = 3
const cable_box = 4
const turntable = 5
const receiver = 6
const television = 7
const projector = 8

const old_hdmi: List<Format> = [:hd, :stereo, :surround, :lossless]
const good_hdmi: List<Format> = [:hd, :uhd, :uhd_hdr, :stereo, :surround, :lossless, :atmos]
const digital_sound: List<Format> = [:stereo, :surround]

pub fn living_room() -> Setup {
  Setup {
    devices: players() + [old_receiver(), new_television(), ceiling_projector()],
    cables: cables(),
    activities: activities(),
  }
}

fn players() -> List<Device> {
  [
    player(blu_ray, "Blu-ray player", :disc_player, good_hdmi, [
      Port.output(2, "Coaxial out", :coaxial, only(digital_sound)),
    ]),
    player(console, "Console", :console, Format.all, []),
    player(streamer, "Streamer", :streamer, good_hdmi, []),
    player(
      cable_box,
      "Cable box",
      :tuner,
      [:hd, :stereo, :surround],
      [Port.output(2, "Optical out", :optical, only(digital_sound))],
    ),
    Device {
      id: turntable,
      name: "Turntable",
      kind: :turntable,
      sends: only([:stereo]),
      ports: [Port.output(1, "RCA out", :rca, only([:stereo]))],
    },
  ]
}

fn player(id: Int, name: Str, kind: Kind, sends: [Format], other_ports: List<Port>) -> Device {
  hdmi = Port.output(1, "HDMI out", :hdmi, only(sends))
  Device { id, name, kind, sends: only(sends), ports: [hdmi] + other_ports }
}

fn old_receiver() -> Device {
  Device {
    id: receiver,
    name: "Old receiver",
    kind: :receiver,
    sends: only(old_hdmi),
    plays: only([:stereo, :surround, :lossless]),
    ports: [
      Port.input(1, "HDMI 1", :hdmi, only(old_hdmi)),
      Port.input(2, "HDMI 2", :hdmi, only(old_hdmi)),
      Port.input(3, "Optical", :optical, only(digital_sound)),
      Port.input(4, "Coaxial", :coaxial, only(digital_sound)),
      Port.input(5, "Phono", :rca, only([:stereo])),
      Port.output(6, "HDMI out", :hdmi, only(old_hdmi)),
    ],
  }
}

fn new_television() -> Device {
  Device {
    id: television,
    name: "Television",
    kind: :television,
    sends: only([:stereo], blank: [:surround]),
    plays: only([:hd, :uhd, :uhd_hdr, :uhd_120, :stereo]),
    ports: [
      Port.input(1, "HDMI 1", :hdmi, only(Format.all)),
      Port {
        ..Port.input(2, "HDMI 2", :hdmi, only(good_hdmi)),
        return_channel: only(digital_sound),
      },
      Port.input(3, "HDMI 3", :hdmi, only(old_hdmi, blank: [:uhd])),
      Port.output(4, "Optical out", :optical, only(digital_sound)),
    ],
  }
}

fn ceiling_projector() -> Device {
  Device {
    id: projector,
    name: "Projector",
    kind: :projector,
    sends: only([]),
    plays: only([:hd, :uhd, :uhd_hdr]),
    ports: [Port.input(1, "HDMI", :hdmi, only([:hd, :uhd, :uhd_hdr]))],
    is_out_of_reach: true,
  }
}

fn cables() -> List<Cable> {
  [
    Cable {
      id: 1,
      name: "In-wall HDMI",
      connector: :hdmi,
      carries: only(good_hdmi),
      input_pin: Socket { device: projector, port: 1 },
    },
    Cable { id: 2, name: "Ultra HDMI", connector: :hdmi, carries: only(Format.all) },
    Cable { id: 3, name: "Braided HDMI", connector: :hdmi, carries: only(good_hdmi) },
    Cable { id: 4, name: "Flat HDMI", connector: :hdmi, carries: only(good_hdmi) },
    Cable {
      id: 5,
      name: "Mystery HDMI",
      connector: :hdmi,
      carries: only(old_hdmi, blank: [:uhd, :uhd_hdr, :uhd_120, :atmos]),
    },
    Cable { id: 6, name: "Optical lead", connector: :optical, carries: only(digital_sound) },
    Cable { id: 7, name: "Coaxial lead", connector: :coaxial, carries: only(digital_sound) },
    Cable { id: 8, name: "RCA pair", connector: :rca, carries: only([:stereo]) },
  ]
}

fn activities() -> List<Activity> {
  [
    activity(1, "Film night", blu_ray, :uhd_hdr, [projector, television], :surround),
    activity(2, "Gaming", console, :uhd_120, [television], :surround),
    activity(3, "Series", streamer, :uhd_hdr, [television], :stereo),
    activity(4, "Live sport", cable_box, :hd, [television], :stereo),
    activity(5, "Records", turntable, :hd, [], :stereo),
  ]
}

fn activity(
  id: Int,
  name: Str,
  source: Int,
  picture: Format,
  screens: [Int],
  sound: Format,
) -> Activity {
  Activity { id, name, source, picture, screens, sound, speakers: [receiver] }
}
