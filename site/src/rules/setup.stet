// Everything that an owner has described, and the questions that can be asked of it.
import json { Json }
import ./formats { Answer, Connector, Format, Skill }
import ./gear { Activity, Cable, Demand, Device, Direction, Port, Socket }
import ./goal { Goal }
import ./names { numbered }

pub data Setup is Json {
  devices: List<Device>,
  cables: List<Cable>,
  // These are in order of importance.
  activities: List<Activity>,
  // The plan whose steps are being ticked off, if any.
  goal: Goal? = none,
}

pub fn Setup.empty() -> Setup { Setup { devices: [], cables: [], activities: [] } }

pub fn Setup.device(self, id: Int) -> read Device? {
  @devices.first_where(device => device.id == id)
}

pub fn Setup.cable(self, id: Int) -> read Cable? { @cables.first_where(cable => cable.id == id) }

pub fn Setup.activity(self, id: Int) -> read Activity? {
  @activities.first_where(activity => activity.id == id)
}

pub fn Setup.port(self, socket: Socket) -> read Port? {
  device = try @device(socket.device)
  device.ports.first_where(port => port.id == socket.port)
}

pub fn Setup.demands(self) -> List<Demand> { @activities.flat_map(activity => activity.demands()) }

// The id of something that hasn't been added yet. It gets a real one when it is.
pub const unsaved = -1

// An id that no device, cable or activity has.
pub fn Setup.fresh_id(self) -> Int {
  first_unused(@devices.map(it => it.id) + @cables.map(it => it.id) + @activities.map(it => it.id))
}

pub fn first_unused(ids: [Int]) -> Int {
  var id = 1
  while ids.has(id) { id += 1 }
  id
}

// A name that no device, cable or activity has.
pub fn Setup.fresh_name(self, wanted: Str) -> Text {
  numbered(
    wanted,
    @devices.map(it => it.name) + @cables.map(it => it.name) + @activities.map(it => it.name),
  )
}

// Anything on a signal's way that has to support its format.
pub type Carrier =
  | sender(device: Int)
  | destination(device: Int)
  | port(Socket)
  | return_channel(Socket)
  | cable(Int)

pub fn Setup.carriers(self) -> List<Carrier> {
  @devices.flat_map(device => [Carrier.sender(device.id), :destination(device.id)])
    + @sockets().flat_map(socket => [Carrier.port(socket), :return_channel(socket)])
    + @cables.map(cable => Carrier.cable(cable.id))
}

pub fn Setup.answer(self, carrier: Carrier, format: Format) -> Answer {
  found = match carrier {
    :sender(id) => @device(id)?.send_answer(format)
    :destination(id) => @device(id)?.play_answer(format)
    :port(socket) => @port(socket)?.answer(format)
    :return_channel(socket) => @port(socket)?.return_answer(format)
    :cable(id) => @cable(id)?.answer(format)
  }

  found else :no
}

// One thing that the owner says yes or no to, or leaves blank.
pub type Ability = support(Carrier, Format) | skill(device: Int, Skill)

pub fn Setup.answer_on(self, ability: Ability) -> Answer {
  match ability {
    :support(carrier, format) => @answer(carrier, format)
    :skill(id, skill) => @device(id)?.skill_answer(skill) else :no
  }
}

// The conversion that it takes to leave by a port, after coming in by some kind of plug, if any.
pub fn Setup.conversion(self, entry: Connector, exit: Socket) -> Ability? {
  plug = try @port(exit)?.connector
  if plug == entry or @device(exit.device)?.kind.role.has_skills() != true { return none }
  :skill(exit.device, :convert(entry, plug))
}

pub fn Setup.may_leave(self, entry: Connector, exit: Socket) -> Bool {
  needed = @conversion(entry, exit) else return true
  @answer_on(needed) == :yes
}

// Whether sound that's inside a picture is still inside it after leaving by a port, if nothing
// scales that picture. It isn't after ARC, another kind of plug or a screen.
pub fn Setup.passes_picture(self, exit: Socket) -> Bool {
  port = @port(exit) else return false
  port.connector == :hdmi
    and port.direction == :output
    and @device(exit.device)?.kind.role != :screen
}

// Whether sound comes free of its picture by leaving by a port that the picture isn't sent out of.
pub fn Setup.frees_sound(self, exit: Socket) -> Bool {
  not @passes_picture(exit) or @answer_on(:skill(exit.device, :scale)) == :yes
}

// Whether one end of a cable may go in a port.
pub fn Setup.may_plug(self, cable: Cable, end: Direction, socket: Socket) -> Bool {
  device = @device(socket.device) else return false
  port = @port(socket) else return false
  if port.connector != cable.connector or port.direction != end { return false }
  if @cables.any(other => other.id != cable.id and other.is_pinned_to(socket)) { return false }
  pinned = cable.pin(end) else return not device.is_out_of_reach
  pinned == socket
}

pub fn Setup.sockets(self) -> List<Socket> {
  @devices.flat_map(device => device.ports.map(port => device.socket(port)))
}

// The ports that one end of a cable could be pinned to.
pub fn Setup.pinnable(self, cable: Cable, end: Direction) -> List<Socket> {
  @sockets().filter(socket => {
    var pinned = copy cable
    pinned.set_pin(end, socket)
    @may_plug(pinned, end, socket)
  })
}

// Whether one end of a cable could be in a port today. Pins and reach have no say in that.
pub fn Setup.may_note(self, cable: Cable, end: Direction, socket: Socket) -> Bool {
  port = @port(socket) else return false
  port.connector == cable.connector
    and port.direction == end
    and not @cables.any(other => other.id != cable.id and other.is_noted_in(socket))
}

// The out-of-reach port that an unpinned end is in today, unless another cable is pinned there.
pub fn Setup.far_end(self, cable: Cable, end: Direction) -> Socket? {
  socket = try cable.note(end)
  is_far = @device(socket.device)?.is_out_of_reach == true
  is_claimed = @cables.any(other => other.is_pinned_to(socket))
  if is_far and cable.pin(end) is none and not is_claimed { socket } else { none }
}

pub fn Setup.has_notes(self) -> Bool {
  @cables.any(cable => cable.output_note is not none or cable.input_note is not none)
}

pub fn Setup.without_notes_or_goal(self) -> Setup {
  Setup { ..self, cables: @cables.map(cable => cable.without_notes()), goal: none }
}

// The room with nothing moved. It has only the cables with both ends noted, each pinned there.
pub fn Setup.as_wired_today(self) -> Setup {
  joined = @cables.filter(cable => cable.output_note is not none and cable.input_note is not none)
  Setup {
    ..self,
    cables: joined.map(it => Cable { ..it, output_pin: it.output_note, input_pin: it.input_note }),
  }
}
