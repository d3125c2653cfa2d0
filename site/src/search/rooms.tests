// Random setups, with every kind of device, plug and format, and tight enough that demands clash.
import random
import ../rules/bench
import ../rules/formats { Answer, Capabilities, Connector, Format, Medium }
import ../rules/gear { Activity, Cable, Device, Direction, Kind, Role, Socket }
import ../rules/setup { Setup }
import ./planner

type Dice {
  rng: random.Rng,
  // One plug in `plug_odds` isn't HDMI. Most of those are `other_plug`, so that they often match.
  other_plug: Connector = :optical,
  plug_odds: Int = 6,
  // One format in this many is a no or a blank. Where that's rare, ports are often twins.
  flaw_odds: Int = 10,
}

// The devices that a room has besides one player and one screen.
const casts: List<List<Role>> = [
  [:player, :amplifier],
  [:player, :amplifier, :screen],
  [:player, :relay],
  [:relay, :screen],
  [:relay, :screen, :amplifier],
  [:relay, :relay, :amplifier],
  [:amplifier, :amplifier],
]

// Up to eight devices and nine cables.
pub fn random_room(seed: u32) -> Setup {
  var dice = Dice { rng: random.new(seed) }
  cast = dice.one_of(casts) + dice.one_of(casts)
  setup = dice.room(cast[..dice.between(1, cast.size)])
  dice.with_skills(setup)
}

// A room that's small enough to try every wiring of.
pub fn small_room(seed: u32) -> Setup {
  var dice = Dice { rng: random.new(seed) }
  cast = dice.one_of(casts)
  loop {
    setup = dice.room(cast)
    if wirings(setup) <= 12_000 { return dice.with_skills(setup) }
  }
}

// A small room in which a player's one output has to feed screens and speakers alike, and many of
// the ways to the speakers are too poor for the picture.
pub fn branching_room(seed: u32) -> Setup {
  var dice = Dice { rng: random.new(seed), plug_odds: 12, flaw_odds: 60 }, setup = Setup.empty()
  extra = dice.one_of([Kind.box, :receiver, :soundbar, :projector])
  setup.devices = [
    bench.device(0, :console, outputs: [:hdmi]),
    bench.device(1, dice.one_of([Kind.box, :receiver]), [:hdmi], [:hdmi] + dice.connectors(1, 1)),
    bench.device(2, :television, [:hdmi], dice.connectors(0, 1)),
    bench.device(3, :receiver, dice.connectors(1, 1)),
    bench.device(4, extra, [:hdmi], dice.connectors(1, if extra == :box { 2 } else { 1 })),
  ]

  for edit device in setup.devices {
    odds = if device.id >= 3 { 3 } else { 12 }
    device.sends = dice.poor_at_pictures(odds * 2)
    for edit port in device.ports {
      port.carries = dice.poor_at_pictures(odds)
      if device.id != 0 and dice.one_in(3) { port.return_channel = dice.capabilities() }
    }
  }

  inputs = setup.devices.flat_map(it => it.ports.filter(port => port.direction == :input))
  setup.cables = bench.cables(inputs.map(port => port.connector))
  for edit cable in setup.cables { cable.carries = dice.poor_at_pictures(5) }
  for id in 0..dice.between(1, 2) {
    screens = dice.targets(setup.devices, :picture)
    speakers = [3] + dice.targets(setup.devices, :sound).filter(target => target != 3)
    setup.activities.push(Activity {
      ..dice.activity(id, setup.devices),
      source: 0,
      screens,
      speakers,
    })
  }

  dice.shuffle_gear(edit setup)
  dice.with_skills(setup)
}

// The same room, with its devices, ports and cables listed in another order.
pub fn shuffled(take setup: Setup, seed: u32) -> Setup {
  var dice = Dice { rng: random.new(seed) }, reordered = setup
  dice.shuffle_gear(edit reordered)
  reordered
}

// The same room with notes. They're a plan for its activities in another order, which has then
// been disturbed a little or a lot, with no regard for pins or reach.
pub fn with_notes(take setup: Setup, seed: u32) -> Setup {
  var dice = Dice { rng: random.new(seed) }, noted = copy setup, earlier = setup
  dice.shuffle_gear(edit earlier)
  dice.rng.shuffle(edit earlier.activities)
  links = planner.propose(earlier, effort: 10_000).plan.links
  for edit cable in noted.cables {
    link = links.first_where(it => it.cable == cable.id) else continue
    (cable.output_note, cable.input_note) = (link.output, link.input)
  }

  for _ in 0..dice.one_of([1, 3, 8, 30]) {
    (at, end) = (dice.rng.below(noted.cables.size), dice.one_of(Direction.all))
    free = noted.sockets().filter(socket => noted.may_note(noted.cables[at], end, socket))
    noted.cables[at].set_note(
      end,
      if free.is_empty() or dice.one_in(4) { none } else { dice.one_of(free) },
    )
  }

  noted
}

// How many ways there are to plug in as many cables as fit, if none were pinned.
fn wirings(setup: Setup) -> Int {
  var count = 1
  for connector in Connector.all {
    ports = setup.devices.flat_map(device => device.ports.filter(it => it.connector == connector))
    inputs = ports.count(port => port.direction == :input)
    outputs = ports.size - inputs
    cables = setup.cables.count(cable => cable.connector == connector)
    for used in 0..min(cables, min(inputs, outputs)) {
      count = count * (inputs - used) * (outputs - used) * (cables - used) / (used + 1)
    }
  }

  count
}

fn Dice.room(edit self, cast: [Role]) -> Setup {
  @other_plug = @one_of([Connector.optical, :coaxial, :rca, :component])
  @plug_odds = @one_of([2, 6, 20])
  @flaw_odds = @one_of([8, 16, 50])

  roles = [Role.player, :screen] + cast
  var setup = Setup.empty()
  for id, role in roles { setup.devices.push(@device(id, role)) }

  setup.cables = bench.cables(@connectors(3, roles.size + 1))
  for index in 0..setup.cables.size {
    setup.cables[index].carries = @capabilities()
    if not @one_in(5) { continue }
    setup.cables[index].output_pin = @pin(setup, setup.cables[index], :output)
    setup.cables[index].input_pin = @pin(setup, setup.cables[index], :input)
  }

  for id in 0..3 { setup.activities.push(@activity(id, setup.devices)) }

  // With these shuffled, an id that's mistaken for a position gives a wrong answer.
  @shuffle_gear(edit setup)
  setup.activities.reverse()
  setup
}

// A file could give skills to any device, though they count only for some.
fn Dice.with_skills(edit self, take bare: Setup) -> Setup {
  var setup = bare
  for edit device in setup.devices {
    for skill in bench.every_skill() {
      device.set_skill(skill, @one_of([Answer.yes, :yes, :no, :unknown]))
    }
  }

  setup
}

fn Dice.shuffle_gear(edit self, edit setup: Setup) {
  @rng.shuffle(edit setup.devices)
  @rng.shuffle(edit setup.cables)
  for edit device in setup.devices { @rng.shuffle(edit device.ports) }
}

fn Dice.one_in(edit self, count: Int) -> Bool { @rng.below(count) == 0 }

fn Dice.between(edit self, least: Int, most: Int) -> Int { least + @rng.below(most - least + 1) }

fn Dice.one_of<T: Copy>(edit self, choices: [T]) -> T { choices[@rng.below(choices.size)] }

fn Dice.connectors(edit self, least: Int, most: Int) -> List<Connector> {
  var connectors = List<Connector>()
  for _ in 0..@between(least, most) {
    unusual = if @one_in(8) { @one_of(Connector.all) } else { @other_plug }
    connectors.push(if @one_in(@plug_odds) { unusual } else { :hdmi })
  }

  connectors
}

fn Dice.capabilities(edit self) -> Capabilities {
  var capabilities = bench.everything()
  for format in Format.all {
    if @one_in(@flaw_odds) {
      capabilities.set(format, if @one_in(2) { :no } else { :unknown })
    }
  }

  capabilities
}

fn Dice.poor_at_pictures(edit self, odds: Int) -> Capabilities {
  var capabilities = @capabilities()
  for format in Medium.picture.formats() {
    if @one_in(odds) { capabilities.set(format, @one_of([Answer.no, :unknown])) }
  }

  capabilities
}

fn Dice.device(edit self, id: Int, role: Role) -> Device {
  kind = @one_of(Kind.all.filter(it => it.role == role))
  (inputs, outputs) = match role {
    :player => (List<Connector>(), @connectors(1, 2))
    :screen => (@connectors(1, 2), @connectors(0, 1))
    :amplifier => (@connectors(if kind == :soundbar { 0 } else { 1 }, 2), @connectors(1, 2))
    :relay => (@connectors(1, 3), @connectors(1, 3))
  }

  var device = bench.device(id, kind, inputs, outputs)
  (device.sends, device.plays) = (@capabilities(), @capabilities())
  device.is_out_of_reach = @one_in(20)
  for edit port in device.ports {
    port.carries = @capabilities()
    if role != :player and @one_in(2) { port.return_channel = @capabilities() }
  }

  device
}

fn Dice.pin(edit self, setup: Setup, cable: Cable, end: Direction) -> Socket? {
  sockets = setup.pinnable(cable, end)
  if sockets.is_empty() or @one_in(2) { none } else { @one_of(sockets) }
}

fn Dice.activity(edit self, id: Int, devices: [Device]) -> Activity {
  source = if @one_in(5) { Role.screen } else { :player }
  Activity {
    id,
    name: "Show {id}",
    source: @one_of(devices.filter(device => device.kind.role == source)).id,
    picture: @one_of(Medium.picture.formats()),
    screens: if @one_in(5) { [] } else { @targets(devices, :picture) },
    sound: @one_of(Medium.sound.formats()),
    speakers: @targets(devices, :sound),
  }
}

fn Dice.targets(edit self, devices: [Device], medium: Medium) -> List<Int> {
  var ids = devices.filter(it => gear.could_play(it.kind.role, medium)).map(it => it.id)
  @rng.shuffle(edit ids)
  ids.truncate(min(ids.size, @between(1, if medium == :picture { 3 } else { 2 })))
  ids
}
