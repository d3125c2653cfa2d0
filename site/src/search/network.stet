// A setup as the search sees it: every hop that could ever be made, in numbered lists.
import ../rules/formats { Connector, Format, Medium }
import ../rules/gear { Demand, Port, Socket }
import ../rules/routes { Hop, port_carrier }
import ../rules/setup { Carrier, Setup }

// A set of formats, with a bit for each.
pub type Formats = u16

pub fn bit(format: Format) -> Formats { u16(1) << Int(format) }

pub const pictures: Formats = u16(Medium.picture.formats().sum(format => bit(format)))

// A port. Its `twin` is an earlier one on the same device that would do just as well.
pub data Jack {
  socket: Socket,
  device: Int,
  port: Port,
  twin: Int?,
  // A signal that came in by one of these plugs can't leave by this port.
  unconverted: List<Connector>,
  frees_sound: Bool,
}

// A hop between two jacks. `cables` are those that could join them, with the humblest first.
pub data Move { output: Int, input: Int, is_return: Bool, formats: Formats, cables: List<Int> }

pub fn Move.from(self) -> Int {
  if @is_return { @input } else { @output }
}

pub fn Move.to(self) -> Int {
  if @is_return { @output } else { @input }
}

// A demand, with positions in place of ids.
pub data Wish { activity: Int, source: Int, target: Int, format: Formats }

pub fn wish_for(setup: Setup, demand: Demand, format: Format) -> Wish? {
  if setup.answer(:destination(demand.target), format) != :yes { return none }
  Wish {
    activity: try setup.activities.find_where(activity => activity.id == demand.activity),
    source: try setup.devices.find_where(device => device.id == demand.source),
    target: try setup.devices.find_where(device => device.id == demand.target),
    format: bit(format),
  }
}

pub data Network {
  jacks: List<Jack>,
  cable_formats: List<Formats>,
  moves: List<Move> = [],
  // The moves that leave each device.
  exits: List<List<Int>>,
  activity_count: Int,
}

pub fn Network.new(setup: Setup) -> Network {
  var network = Network {
    jacks: list_jacks(setup),
    cable_formats: setup.cables.map(cable => supported(setup, :cable(cable.id))),
    exits: List.filled(setup.devices.size, List<Int>()),
    activity_count: setup.activities.size,
  }

  usable = network.jacks.map(jack => usable_cables(setup, jack, network.cable_formats))
  for output in network.facing(:output) {
    for input in network.facing(:input) {
      cables = usable[output].filter(cable => usable[input].has(cable))
      if not cables.is_empty() { network.add_moves(setup, output, input, cables) }
    }
  }

  network
}

pub fn Network.device_count(self) -> Int { @exits.size }

// Numbers each pair of an activity and a device.
pub fn Network.slot(self, activity: Int, device: Int) -> Int { activity * @device_count() + device }

pub fn Network.can_carry(self, cable: Int, formats: Formats) -> Bool {
  (@cable_formats[cable] & formats) == formats
}

pub fn Network.jack_at(self, socket: Socket) -> Int {
  @jacks.find_where(jack => jack.socket == socket) else panic("the port is one of the setup's")
}

pub fn Network.move_for(self, hop: Hop) -> Int {
  (from, to) = (@jack_at(hop.from()), @jack_at(hop.to()))
  @moves.find_where(move => move.from() == from and move.to() == to)
    else panic("the hop is possible")
}

fn Network.facing(self, direction: gear.Direction) -> List<Int> {
  positions(@jacks.size).filter(jack => @jacks[jack].port.direction == direction)
}

fn Network.add_moves(edit self, setup: Setup, output: Int, input: Int, cables: [Int]) {
  for is_return in [false, true] {
    var move = Move { output, input, is_return, formats: 0, cables }
    (from, to) = (@jacks[move.from()].socket, @jacks[move.to()].socket)
    move.formats = supported(setup, :sender(from.device))
      & supported(setup, port_carrier(from, is_return))
      & supported(setup, port_carrier(to, is_return))
    if move.formats != 0 { @exits[@jacks[move.from()].device].push(@moves.size) }
    @moves.push(move)
  }
}

fn positions(count: Size) -> List<Int> { List.filled_by(count, position => position) }

fn supported(setup: Setup, carrier: Carrier) -> Formats {
  var found: Formats = 0
  for format in Format.all {
    if setup.answer(carrier, format) == :yes { found |= bit(format) }
  }

  found
}

fn usable_cables(setup: Setup, jack: Jack, cable_formats: [Formats]) -> List<Int> {
  positions(setup.cables.size)
    .filter(cable => setup.may_plug(setup.cables[cable], jack.port.direction, jack.socket))
    .sorted_by(cable => cable_formats[cable].count_ones())
}

fn list_jacks(setup: Setup) -> List<Jack> {
  var jacks = List<Jack>()
  for position, device in setup.devices {
    for port in device.ports {
      socket = device.socket(port)
      unconverted = Connector.all.filter(entry => not setup.may_leave(entry, socket))
      jack = Jack {
        socket,
        device: position,
        port,
        twin: none,
        unconverted,
        frees_sound: setup.frees_sound(socket),
      }

      twin = jacks.find_last_where(other => are_twins(setup, jack, other))
      jacks.push(Jack { ..jack, twin })
    }
  }

  jacks
}

fn are_twins(setup: Setup, a: Jack, b: Jack) -> Bool {
  a.device == b.device
    and Port { ..a.port, id: b.port.id, name: b.port.name } == b.port
    and not setup.cables.any(cable => cable.is_pinned_to(a.socket) or cable.is_pinned_to(b.socket))
    and not setup.cables.any(cable => cable.is_noted_in(a.socket) or cable.is_noted_in(b.socket))
}
