// The things that an owner describes: devices, their ports, cables and activities.
import json { Json }
import ./formats { Answer, Capabilities, Connector, Format, Medium, Skill, could_carry }

pub type Role = player | screen | amplifier | relay

pub table Kind | label: Str           | role: Role {
  disc_player  | "Disc player"        | :player
  console      | "Game console"       | :player
  streamer     | "Streaming box"      | :player
  tuner        | "Cable box"          | :player
  computer     | "Computer"           | :player
  turntable    | "Record player"      | :player
  television   | "Television"         | :screen
  projector    | "Projector"          | :screen
  receiver     | "Receiver"           | :amplifier
  soundbar     | "Soundbar"           | :amplifier
  box          | "Switch or splitter" | :relay
}

pub Kind is Json

pub table could_send(role: Role, medium: Medium) -> Bool {
  :screen | :picture => false
  _       | _        => true
}

pub table could_play(role: Role, medium: Medium) -> Bool {
  :screen    | _      => true
  :amplifier | :sound => true
  _          | _      => false
}

pub fn Role.sendable(self) -> List<Format> { Format.all.filter(it => could_send(self, it.medium)) }

pub fn Role.playable(self) -> List<Format> { Format.all.filter(it => could_play(self, it.medium)) }

// A screen counts, for the sake of its built-in apps.
pub fn Role.could_be_source(self) -> Bool { self is :player | :screen }

// Whether it's asked about scaling and converting. What a screen passes on is all that's asked of
// it.
pub fn Role.has_skills(self) -> Bool { self is :amplifier | :relay }

pub type Direction = input | output
pub Direction is Json

pub data Port is Json {
  key id: Int,
  name: Text,
  connector: Connector,
  direction: Direction,
  carries: Capabilities = Capabilities {},
  // The sound that an HDMI port marked ARC carries against its direction.
  return_channel: Capabilities? = none,
}

pub fn Port.input(id: Int, name: Str, connector: Connector, take carries: Capabilities) -> Port {
  Port { id, name, connector, direction: :input, carries }
}

pub fn Port.output(id: Int, name: Str, connector: Connector, take carries: Capabilities) -> Port {
  Port { id, name, connector, direction: :output, carries }
}

pub fn Port.answer(self, format: Format) -> Answer {
  if could_carry(@connector, format) { @carries.answer(format) } else { :no }
}

pub fn Port.return_answer(self, format: Format) -> Answer {
  channel = @return_channel else return :no
  if @connector == :hdmi and format.medium == :sound { channel.answer(format) } else { :no }
}

// Whether a port is a way in, or a way out, for a format, whatever was ticked. ARC runs backward.
fn Port.could_serve(self, way: Direction, format: Format) -> Bool {
  if @direction == way { return could_carry(@connector, format) }
  @connector == :hdmi and @return_channel is not none and format.medium == :sound
}

// A device listens to one input at a time, and feeds all of its outputs from that.
pub data Device is Json {
  key id: Int,
  name: Text,
  kind: Kind,
  // What it can put out, whether that's its own or is passed on from an input.
  sends: Capabilities = Capabilities {},
  // What it can show on its screen or play through its speakers.
  plays: Capabilities = Capabilities {},
  ports: List<Port> = [],
  // Loose cables don't reach it, as with a projector on the ceiling.
  is_out_of_reach: Bool = false,
  // A skill that isn't here was left blank.
  skills: Map<Skill, Bool> = Map(),
}

pub fn Device.send_answer(self, format: Format) -> Answer {
  if could_send(@kind.role, format.medium) { @sends.answer(format) } else { :no }
}

pub fn Device.play_answer(self, format: Format) -> Answer {
  if could_play(@kind.role, format.medium) { @plays.answer(format) } else { :no }
}

pub fn Device.skill_answer(self, skill: Skill) -> Answer {
  if not @kind.role.has_skills() { return :no }
  is_able = @skills.get(skill) else return :unknown
  if is_able { :yes } else { :no }
}

pub fn Device.set_skill(edit self, skill: Skill, answer: Answer) {
  if answer == :unknown { _ = @skills.swap_remove(skill) } else { @skills[skill] = answer == :yes }
}

// Scaling, and each conversion that its ports make possible.
pub fn Device.possible_skills(self) -> List<Skill> {
  if not @kind.role.has_skills() { return [] }
  var found: List<Skill> = [:scale]
  for from in Connector.all {
    for to in Connector.all.filter(other => other != from) {
      is_possible =
        Format.all.any(format => @has_way(:input, from, format) and @has_way(:output, to, format))
      if is_possible { found.push(:convert(from, to)) }
    }
  }

  found
}

fn Device.has_way(self, way: Direction, plug: Connector, format: Format) -> Bool {
  @ports.any(port => port.connector == plug and port.could_serve(way, format))
}

// Names one port of one device.
pub data Socket is Json { device: Int, port: Int }

pub fn Device.socket(self, port: Port) -> Socket { Socket { device: @id, port: port.id } }

// Either end of a cable may be pinned to a port, and then stays there in every plan.
pub data Cable is Json {
  key id: Int,
  name: Text,
  connector: Connector,
  carries: Capabilities = Capabilities {},
  output_pin: Socket? = none,
  input_pin: Socket? = none,
  // The end that was already pinned when the wiring list pinned the other.
  buried_end: Direction? = none,
  // Where each end is plugged in today. Unlike a pin, this doesn't bind the plan.
  output_note: Socket? = none,
  input_note: Socket? = none,
}

pub fn Cable.answer(self, format: Format) -> Answer {
  if could_carry(@connector, format) { @carries.answer(format) } else { :no }
}

pub fn Cable.pin(self, direction: Direction) -> Socket? {
  if direction == :output { @output_pin } else { @input_pin }
}

pub fn Cable.set_pin(edit self, direction: Direction, socket: Socket?) {
  if direction == :output { @output_pin = socket } else { @input_pin = socket }
}

pub fn Cable.is_pinned(self) -> Bool { @output_pin is not none or @input_pin is not none }

pub fn Cable.is_pinned_to(self, socket: Socket) -> Bool {
  @output_pin == socket or @input_pin == socket
}

pub fn Cable.note(self, direction: Direction) -> Socket? {
  if direction == :output { @output_note } else { @input_note }
}

pub fn Cable.set_note(edit self, direction: Direction, socket: Socket?) {
  if direction == :output { @output_note = socket } else { @input_note = socket }
}

pub fn Cable.is_noted_in(self, socket: Socket) -> Bool {
  @output_note == socket or @input_note == socket
}

pub fn Cable.without_notes(self) -> Cable { Cable { ..self, output_note: none, input_note: none } }

// One source, playing on all of `screens` and through all of `speakers` at once.
pub data Activity is Json {
  key id: Int,
  name: Text,
  source: Int,
  picture: Format = :hd,
  screens: List<Int> = [],
  sound: Format = :stereo,
  speakers: List<Int> = [],
}

// One thing that an activity asks for: a format, from its source, at one device.
pub data Demand is Json { activity: Int, source: Int, target: Int, format: Format }

pub fn Activity.demands(self) -> List<Demand> {
  @screens.map(screen => @demand(screen, @picture))
    + @speakers.map(speaker => @demand(speaker, @sound))
}

fn Activity.demand(self, target: Int, format: Format) -> Demand {
  Demand { activity: @id, source: @source, target, format }
}

test "a tick that the plug can't live up to doesn't count" {
  cable = Cable { id: 1, name: "Optical", connector: :optical, carries: formats.only(Format.all) }
  expect cable.answer(:surround) == :yes
  expect cable.answer(:atmos) == :no and cable.answer(:hd) == :no
}

test "an activity has a demand for each screen and each speaker" {
  film = Activity { id: 9, name: "Film", source: 1, picture: :uhd, screens: [2, 3], speakers: [4] }
  wanted = film.demands().map(demand => (demand.target, demand.format))
  expect wanted == [(2, :uhd), (3, :uhd), (4, :stereo)]
}
