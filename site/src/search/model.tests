// A slow, plain planner to compare the real one with. It plugs the cables in every way that they
// fit, and then tries every setting of every device. It calls none of the rules' code.
import ../rules/formats { Capabilities, Connector, Format }
import ../rules/gear { Activity, Cable, Device, Port, Socket }
import ../rules/setup { Setup }
import ./planner
import ./rooms { random_room }

data End { device: Device, port: Port }
data Room { setup: Setup, ends: List<End> }

// These are positions among a room's cables and ends.
data Wire { cable: Int, from: Int, to: Int }

fn End.socket(self) -> Socket { Socket { device: @device.id, port: @port.id } }

fn says_yes(capabilities: Capabilities, format: Format) -> Bool {
  capabilities.stated.get(format) == true
}

fn Room.is_open(self, wires: [Wire], cable: Cable, pin: Socket?, index: Int) -> Bool {
  end = @ends[index]
  if end.port.connector != cable.connector { return false }
  if wires.any(wire => wire.from == index or wire.to == index) { return false }
  if pin is not none { return pin == end.socket() }
  not end.device.is_out_of_reach
    and @setup.cables.all(
      other => other.output_pin != end.socket() and other.input_pin != end.socket()
    )
}

// Which demands the best wiring meets. An earlier demand outweighs all of the later ones.
fn Room.best(self, wires: List<Wire>, next: Int) -> List<Bool> {
  cable = @setup.cables.get(next)
    else return @setup.activities.flat_map(activity => @best_settings(activity, wires, [], 0))

  var best = @best(wires, next + 1)
  for from, output in @ends {
    if output.port.direction != :output or not @is_open(wires, cable, cable.output_pin, from) {
      continue
    }

    for to, input in @ends {
      if input.port.direction != :input or not @is_open(wires, cable, cable.input_pin, to) {
        continue
      }

      best = max(best, @best(wires + [Wire { cable: next, from, to }], next + 1))
    }
  }

  best
}

// `heard` has the wire that each device so far listens to, turned to point at that device.
fn Room.best_settings(
  self,
  activity: Activity,
  wires: [Wire],
  heard: List<Wire>,
  next: Int,
) -> List<Bool> {
  device = @setup.devices.get(next)
    else return activity.screens.map(id => @plays(heard, activity.source, id, activity.picture))
      + activity.speakers.map(id => @plays(heard, activity.source, id, activity.sound))

  var best: List<Bool>? = none
  for wire in wires {
    for turned in [wire, Wire { ..wire, from: wire.to, to: wire.from }] {
      if @ends[turned.to].device.id != device.id { continue }
      best = max(best else [], @best_settings(activity, wires, heard + [turned], next + 1))
    }
  }

  best else @best_settings(activity, wires, heard, next + 1)
}

fn Room.plays(self, heard: [Wire], source: Int, target: Int, format: Format) -> Bool {
  if not @setup.devices.any(device => device.id == target and says_yes(device.plays, format)) {
    return false
  }

  var at = target
  for _ in @setup.devices {
    if at == source { return true }
    wire = heard.first_where(wire => @ends[wire.to].device.id == at) else return false
    if not @passes(wire, format) { return false }
    at = @ends[wire.from].device.id
  }

  false
}

fn Room.passes(self, wire: Wire, format: Format) -> Bool {
  from = @ends[wire.from]
  to = @ends[wire.to]
  is_picture = format is :hd | :uhd
  if is_picture and (from.port.connector != :hdmi or from.device.kind == :television) {
    return false
  }

  if not says_yes(from.device.sends, format) { return false }
  if not says_yes(@setup.cables[wire.cable].carries, format) { return false }
  if from.port.direction == :output {
    return says_yes(from.port.carries, format) and says_yes(to.port.carries, format)
  }

  not is_picture and returns(from.port, format) and returns(to.port, format)
}

fn returns(port: Port, format: Format) -> Bool {
  port.connector == :hdmi and port.return_channel is some(channel) and says_yes(channel, format)
}

test "the planner meets the same demands as trying every wiring" (seed: u32) {
  set_time_limit(120s)
  setup = random_room(seed)
  ends = setup.devices.flat_map(device => device.ports.map(port => End { device, port }))
  proposal = planner.propose(setup)
  expect proposal.undecided.is_empty()
  expect setup.demands().map(demand => proposal.plan.meets(demand))
    == Room { setup, ends }.best([], 0)
}

test "the random rooms aren't all easy or all hopeless" {
  plans = List.filled_by(200, seed => planner.propose(random_room(u32(seed))).plan)
  met = plans.sum(plan => plan.routes.count(route => route.is_as_wanted()))
  asked = plans.sum(plan => plan.setup.demands().size)
  expect asked / 4 < met < asked * 3 / 4
  expect plans.count(plan => plan.routes.any(route => route.hops.any(hop => hop.is_return))) > 10
}
