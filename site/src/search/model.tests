// A slow, plain planner to compare the real one with. It plugs the cables in every way that they
// fit, and then tries every setting of every device, and every format that a source could send. It
// calls none of the rules' code.
import ../rules/formats { Answer, Capabilities, Connector, Format }
import ../rules/gear { Activity, Cable, Device, Kind, Port, Socket }
import ../rules/plan { Plan }
import ../rules/setup { Setup }
import ../rules/steps
import ./planner
import ./rewiring
import ./rooms { branching_room, small_room, with_notes }

// From the humblest to the best.
const pictures: List<Format> = [:hd, :uhd, :uhd_hdr, :uhd_120]
const sounds: List<Format> = [:stereo, :surround, :lossless, :atmos]

data End { device: Device, port: Port }
data Room { setup: Setup, ends: List<End> }

// These are positions among a room's cables and ends.
data Wire { cable: Int, from: Int, to: Int }

// For each demand, whether it's met, and the rank of the format that it gets, or 0 for nothing. An
// earlier demand outweighs all of the later ones, and any that's met outweighs all the fallbacks.
data Score { met: List<Bool> = [], ranks: List<Int> = [] }
Score is Ordered

fn Score.followed_by(self, later: Score) -> Score {
  Score { met: @met + later.met, ranks: @ranks + later.ranks }
}

fn ladder(format: Format) -> List<Format> {
  if pictures.has(format) { pictures } else { sounds }
}

fn rank(format: Format) -> Int {
  1 + (ladder(format).find(format) else panic("it's on a ladder"))
}

fn End.socket(self) -> Socket { Socket { device: @device.id, port: @port.id } }

fn says_yes(capabilities: Capabilities, format: Format) -> Bool {
  capabilities.stated.get(format) == true
}

fn is_screen(device: Device) -> Bool { device.kind is :television | :projector }

fn is_asked(device: Device) -> Bool { device.kind is :receiver | :soundbar | :box }

fn scales(device: Device) -> Bool { is_asked(device) and device.skills.get(:scale) == true }

fn converts(entry: End, exit: Connector) -> Bool {
  entry.port.connector == exit
    or not is_asked(entry.device)
    or entry.device.skills.get(:convert(entry.port.connector, exit)) == true
}

fn can_play(device: Device, format: Format) -> Bool {
  is_heard = device.kind is :receiver | :soundbar and not pictures.has(format)
  (is_screen(device) or is_heard) and says_yes(device.plays, format)
}

fn fits_through(format: Format, connector: Connector) -> Bool {
  match format {
    :stereo => connector != :component
    :surround => connector is :hdmi | :optical | :coaxial
    :hd => connector is :hdmi | :component
    else => connector == :hdmi
  }
}

fn Room.is_open(self, wires: [Wire], cable: Cable, pin: Socket?, index: Int) -> Bool {
  end = @ends[index]
  if end.port.connector != cable.connector { return false }
  if wires.any(wire => wire.from == index or wire.to == index) { return false }
  if pin is not none { return pin == end.socket() }
  not end.device.is_out_of_reach
    and @setup.cables.all(
      other => other.output_pin != end.socket() and other.input_pin != end.socket()
    )
}

fn Room.score(self, wires: [Wire]) -> Score {
  var total = Score {}
  for activity in @setup.activities {
    total = total.followed_by(@best_settings(activity, wires, [], 0))
  }

  total
}

// The score of the best wiring.
fn Room.best(self, wires: List<Wire>, next: Int) -> Score {
  cable = @setup.cables.get(next) else return @score(wires)

  var best = @best(wires, next + 1)
  for wire in @places(wires, cable, next) { best = max(best, @best(wires + [wire], next + 1)) }
  best
}

// Each way that one more cable could be plugged in.
fn Room.places(self, wires: [Wire], cable: Cable, at: Int) -> List<Wire> {
  var found = List<Wire>()
  for from, output in @ends {
    if output.port.direction != :output or not @is_open(wires, cable, cable.output_pin, from) {
      continue
    }

    for to, input in @ends {
      if input.port.direction != :input or not @is_open(wires, cable, cable.input_pin, to) {
        continue
      }

      found.push(Wire { cable: at, from, to })
    }
  }

  found
}

// `heard` has the wire that each device so far listens to, turned to point at that device.
fn Room.best_settings(
  self,
  activity: Activity,
  wires: [Wire],
  heard: List<Wire>,
  next: Int,
) -> Score {
  device = @setup.devices.get(next) else return @best_formats(activity, heard)

  var best: Score? = none
  for wire in wires {
    for turned in [wire, Wire { ..wire, from: wire.to, to: wire.from }] {
      if @ends[turned.to].device.id != device.id { continue }
      best = max(best else Score {}, @best_settings(activity, wires, heard + [turned], next + 1))
    }
  }

  best else @best_settings(activity, wires, heard, next + 1)
}

// A source sends one format to all of its targets. `paths` has the wires to each that it gets to.
data Signal { format: Format, paths: List<List<Wire>?> }

fn Signal.score(self, wanted: Format) -> Score {
  Score {
    met: @paths.map(path => path is not none and @format == wanted),
    ranks: @paths.map(path => if path is none { 0 } else { rank(@format) }),
  }
}

// The same signal with each choice of its targets left out.
fn Signal.choices(self) -> List<Signal> {
  var found: List<Signal> = [self]
  for at, path in @paths {
    if path is none { continue }
    var without = copy found
    for edit signal in without { signal.paths[at] = none }
    found += without
  }

  found
}

// The format that's wanted and each humbler one, where they get to any target.
fn Room.signals(self, heard: [Wire], source: Int, targets: [Int], wanted: Format) -> List<Signal> {
  var found = List<Signal>()
  for format in ladder(wanted)[..rank(wanted)] {
    if targets.all(target => @path(heard, source, target, format) is none) { continue }
    found.push(Signal {
      format,
      paths: targets.map(target => @path(heard, source, target, format)),
    })
  }

  if found.is_empty() {
    found.push(Signal { format: wanted, paths: targets.map(_ => none) })
  }

  found
}

// A screen may have to go dark for the sake of the sound.
fn Room.best_formats(self, activity: Activity, heard: [Wire]) -> Score {
  var best = Score {}
  voices = @signals(heard, activity.source, activity.speakers, activity.sound)
  for offered in @signals(heard, activity.source, activity.screens, activity.picture) {
    for picture in offered.choices() {
      for voice in voices {
        paths = voice.paths.map(path => if @survives(try path, picture) { path } else { none })
        sound = Signal { format: voice.format, paths }
        best = max(best, picture.score(activity.picture).followed_by(sound.score(activity.sound)))
      }
    }
  }

  best
}

// Whether a sound's path can take any picture that the sound is inside.
fn Room.survives(self, path: [Wire], picture: Signal) -> Bool {
  first = path.first() else return true
  shown = picture.paths.filter_map(it => it)
  if not shown.any(wires => wires.first()?.cable == first.cable) { return true }
  for wire in path {
    from = @ends[wire.from]
    if from.port.direction == :input or from.port.connector != :hdmi { return true }
    if is_screen(from.device) { return true }
    is_on_path = shown.any(wires => wires.any(other => other.cable == wire.cable))
    if scales(from.device) and not is_on_path { return true }
    if not @passes(wire, picture.format) { return false }
  }

  true
}

fn Room.path(self, heard: [Wire], source: Int, target: Int, format: Format) -> List<Wire>? {
  if not @setup.devices.any(device => device.id == target and can_play(device, format)) {
    return none
  }

  var at = target, wires = List<Wire>()
  for _ in @setup.devices {
    if at == source { return wires }
    wire = try heard.first_where(wire => @ends[wire.to].device.id == at)
    if not @passes(wire, format) { return none }
    if wires.first() is some(next)
        and not converts(@ends[wire.to], @ends[next.from].port.connector) {
      return none
    }

    wires.insert(0, wire)
    at = @ends[wire.from].device.id
  }

  none
}

fn Room.passes(self, wire: Wire, format: Format) -> Bool {
  from = @ends[wire.from]
  to = @ends[wire.to]
  is_picture = pictures.has(format)
  if is_picture and is_screen(from.device) { return false }
  if not fits_through(format, from.port.connector) { return false }
  if not says_yes(from.device.sends, format) { return false }
  if not says_yes(@setup.cables[wire.cable].carries, format) { return false }
  if from.port.direction == :output {
    return says_yes(from.port.carries, format) and says_yes(to.port.carries, format)
  }

  not is_picture and returns(from.port, format) and returns(to.port, format)
}

fn returns(port: Port, format: Format) -> Bool {
  port.connector == :hdmi and port.return_channel is some(channel) and says_yes(channel, format)
}

fn Room.new(setup: Setup) -> Room {
  ends = setup.devices.flat_map(device => device.ports.map(port => End { device, port }))
  Room { setup, ends }
}

fn compare(setup: Setup) {
  expect_score(planner.propose(setup), Room(setup).best([], 0))
}

fn expect_score(proposal: planner.Proposal, best: Score) {
  setup = proposal.plan.setup
  expect proposal.undecided.is_empty()
  expect setup.demands().map(demand => proposal.plan.meets(demand)) == best.met
  for index, demand in setup.demands() {
    expect proposal.plan.route(demand)?.format == ladder(demand.format).get(best.ranks[index] - 1)
  }
}

test "the planner gives each demand the same format as trying every wiring" (seed: u32) {
  set_time_limit(120s)
  compare(small_room(seed))
}

// These seeds are compared on every run, and the last test says what they're sure to include.
const usual_rooms = 600

test "the planner agrees with trying every wiring in each of the usual rooms" {
  set_time_limit(120s)
  compare(small_room(u32(each(0..usual_rooms))))
}

test "the planner agrees with trying every wiring where the sound branches off" (seed: u32) {
  set_time_limit(120s)
  compare(branching_room(seed))
}

const usual_branching_rooms = 200

test "the planner agrees with trying every wiring in each of the usual branching rooms" {
  set_time_limit(120s)
  compare(branching_room(u32(each(0..usual_branching_rooms))))
}

fn compare_today(setup: Setup) {
  room = Room(setup)
  var wires = List<Wire>()
  for at, cable in setup.cables {
    from = room.ends.find_where(end => end.socket() == cable.output_note) else continue
    to = room.ends.find_where(end => end.socket() == cable.input_note) else continue
    wires.push(Wire { cable: at, from, to })
  }

  today = planner.for_today(setup) else {
    expect setup.cables.all(cable => cable.output_note is none and cable.input_note is none)
    return
  }

  expect_score(today, room.score(wires))
}

test "today, each demand gets the same as trying every setting with the noted cables" {
  set_time_limit(120s)
  seed = u32(each(0..300))
  compare_today(with_notes(if seed < 200 { small_room(seed) } else { branching_room(seed) }, seed))
}

// Where the end of a cable that a wiring doesn't use is left.
fn Room.left_in(self, wires: [Wire], pin: Socket?, note: Socket?) -> Socket? {
  if pin is not none { return pin }
  socket = try note
  is_wanted = wires.any(it => @ends[it.from].socket() == socket or @ends[it.to].socket() == socket)
    or @setup.cables.any(it => it.output_pin == socket or it.input_pin == socket)
  if is_wanted { none } else { socket }
}

fn Room.changes(self, wires: [Wire]) -> Int {
  var count = 0
  for at, cable in @setup.cables {
    wire = wires.first_where(it => it.cable == at)
    output = if wire is some(it) {
      some(@ends[it.from].socket())
    } else {
      @left_in(wires, cable.output_pin, cable.output_note)
    }

    input = if wire is some(it) {
      some(@ends[it.to].socket())
    } else {
      @left_in(wires, cable.input_pin, cable.input_note)
    }

    if output != cable.output_note { count += 1 }
    if input != cable.input_note { count += 1 }
  }

  count
}

// The fewest changes of any wiring with a score, or `most` if none takes fewer than that.
fn Room.fewest(self, wanted: Score, wires: List<Wire>, next: Int, most: Int) -> Int {
  cable = @setup.cables.get(next) else {
    count = @changes(wires)
    return if count < most and @score(wires) == wanted { count } else { most }
  }

  var fewest = @fewest(wanted, wires, next + 1, most)
  for wire in @places(wires, cable, next) {
    fewest = @fewest(wanted, wires + [wire], next + 1, fewest)
  }

  fewest
}

// A search with little effort has to own up whenever it misses the fewest.
fn compare_changes(setup: Setup) {
  if not setup.has_notes() { return }
  room = Room(setup)
  best = room.best([], 0)
  fewest = room.fewest(best, [], 0, Int.max_value())
  proposal = rewiring.propose(setup)
  expect_score(proposal, best)
  expect steps.change_count(proposal.plan) == fewest and not proposal.may_take_fewer
  for effort in [1, 300, 1000] {
    hurried = rewiring.propose(setup, effort: effort)
    expect_score(hurried, best)
    expect steps.change_count(hurried.plan) == fewest or hurried.may_take_fewer
  }
}

test "with notes, the plan takes as few changes as any wiring that's as good" (seed: u32) {
  set_time_limit(120s)
  compare_changes(with_notes(small_room(seed), seed))
}

test "the changes are the fewest in the same rooms on every run" {
  set_time_limit(120s)
  seed = u32(each(0..300))
  compare_changes(
    with_notes(if seed < 220 { small_room(seed) } else { branching_room(seed) }, seed)
  )
}

fn formats_if_scaling(take room: Setup, answer: Answer) -> List<Format?> {
  var setup = room
  for edit device in setup.devices { device.set_skill(:scale, answer) }
  plan = planner.propose(setup).plan
  setup.demands().map(demand => plan.route(demand)?.format)
}

test "scaling often matters in the usual branching rooms" {
  set_time_limit(120s)
  rooms = List.filled_by(usual_branching_rooms, seed => branching_room(u32(seed)))
  expect rooms.count(it => formats_if_scaling(it, :yes) != formats_if_scaling(it, :no))
    > rooms.size / 5
}

// What a plan puts to use.
fn features(plan: Plan) -> List<Text> {
  var found = List<Text>()
  for route in plan.routes {
    found.push(route.format.name)
    if not route.is_as_wanted() { found.push("a fallback") }
    if route.hops.size >= 3 { found.push("three cables in a row") }
    plugs = route.hops.map(hop => plan.setup.port(hop.from())?.connector)
    for at, hop in route.hops {
      sender = plan.setup.device(hop.from().device) else panic("a plan's devices are its setup's")
      if at > 0 and plugs[at - 1] != plugs[at] and is_asked(sender) { found.push("a conversion") }
      cable = plan.setup.cable(hop.link.cable) else panic("a plan's cables are its setup's")
      found.push(cable.connector.name)
      if cable.is_pinned() { found.push("a pin") }
      if hop.is_return { found.push("ARC") }
    }
  }

  for device in plan.setup.devices {
    hops = plan.routes.flat_map(route => route.hops)
    entries = Set.of(hops.map(hop => hop.to()).filter(socket => socket.device == device.id)).size
    exits = Set.of(hops.map(hop => hop.from()).filter(socket => socket.device == device.id)).size
    if entries + exits == 0 { continue }
    found.push(device.kind.name)
    if device.is_out_of_reach { found.push("a device that's out of reach") }
    if device.kind == :box and entries > 1 { found.push("a switch") }
    if device.kind == :box and exits > 1 { found.push("a splitter") }
  }

  shown = plan.routes.filter(route => pictures.has(route.format)).map(it => it.demand.activity)
  if Set.of(shown).size < shown.size { found.push("both screens") }
  found
}

test "the usual rooms aren't all easy or all hopeless, and their plans use everything" {
  plans = List.filled_by(usual_rooms, seed => planner.propose(small_room(u32(seed))).plan)
  met = plans.sum(plan => plan.routes.count(route => route.is_as_wanted()))
  asked = plans.sum(plan => plan.setup.demands().size)
  expect asked / 4 < met < asked * 3 / 4

  used = plans.map(plan => features(plan))
  var wanted: List<Text> = [
    "a switch",
    "a splitter",
    "both screens",
    "three cables in a row",
    "a pin",
    "a conversion",
    "a fallback",
    "a device that's out of reach",
  ]
  wanted += Kind.all.map(it => it.name) + Connector.all.map(it => it.name)
  wanted += Format.all.map(it => it.name)
  expect wanted.filter(feature => used.count(it => it.has(feature)) < 5) == []
  expect used.count(it => it.has("ARC")) > usual_rooms / 20
}
