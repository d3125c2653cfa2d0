// Explains an unmet demand. It finds the path that comes closest to working, with what the higher
// demands hold left as it is, and lists what stands in the way along that path.
import ../rules/formats { Connector, Format, could_carry }
import ../rules/gear { Cable, Demand, Direction, Port, Socket }
import ../rules/plan { Plan }
import ../rules/routes { Route, port_carrier }
import ../rules/setup { Ability, Carrier, Setup }
import ../rules/wiring { Link }

pub type Obstacle =
  | unknown(Ability)
  | lacking(Ability)
  // The cable would also have to carry any `picture` that the sound is inside.
  | no_cable(connector: Connector, from: Int, to: Int, picture: Format?)
  | taken(socket: Socket, peer: Socket)
  // The sound would have to enter a port by one cable, and leave it by another.
  | needed_twice(socket: Socket, from: Int, to: Int)
  // Two ports that would have to be joined each have their own cable pinned to them.
  | pinned_apart(Socket, Socket)
  | on_other_input(Socket)
  | out_of_reach(device: Int)
  // No chain of matching ports leads from the source to the target.
  | no_path

// The lightest path is the one that's reported. A blank only has to be looked up. A weak port
// weighs more than a taken one, so that where good ports are scarce, the report says who has them.
table weight(obstacle: Obstacle) -> Int {
  :unknown(_)                       => 3
  :no_cable(_, _, _, _)             => 6
  :lacking(:support(:sender(_), _)) => 9
  :lacking(:support(:cable(_), _))  => 9
  :lacking(:skill(_, _))            => 9
  :lacking(_)                       => 20
  else                              => 12
}

pub fn find(plan: Plan, demand: Demand) -> List<Obstacle> {
  survey = Survey(plan, demand)

  // No wiring can make up for the devices at the two ends.
  at_ends = survey.ends().filter_map(carrier => survey.doubt(carrier))
  if at_ends.any(obstacle => obstacle is :lacking(_)) { return at_ends }
  path = survey.closest_path() else return [:no_path]
  path.obstacles + [survey.doubt(:destination(demand.target))].filter_map(doubt => doubt)
}

// `links` and `settings` leave out what only a fallback or a lower demand uses, since that would
// give way.
type Survey {
  setup: Setup,
  demand: Demand,
  links: List<Link>,
  settings: List<Socket>,
  // The routes of the picture that the demand could be inside.
  pictures: List<Route>,
}

fn Survey.new(plan: Plan, demand: Demand) -> Survey {
  ranked = plan.setup.demands()
  rank = ranked.find(demand) else panic("the demand is one of the plan's")
  routes = plan.routes.filter(route => route.is_as_wanted() and ranked[..=rank].has(route.demand))
  used = routes.flat_map(route => route.hops.map(hop => hop.link))
  siblings = routes.filter(route => route.demand.activity == demand.activity)
  Survey {
    setup: plan.setup,
    demand,
    links: used + plan.setup.cables.filter_map(wiring.pinned_link),
    settings: siblings.flat_map(route => route.hops.map(hop => hop.to())),
    pictures: siblings.filter(
      route => demand.format.medium == :sound and route.format.medium == :picture
    ),
  }
}

fn Survey.ends(self) -> List<Carrier> {
  if @demand.source == @demand.target { return [:destination(@demand.target)] }
  [:sender(@demand.source), :destination(@demand.target)]
}

fn Survey.doubt(self, carrier: Carrier) -> Obstacle? {
  @doubt_about(:support(carrier, @demand.format))
}

fn Survey.doubt_about(self, ability: Ability) -> Obstacle? {
  match @setup.answer_on(ability) {
    :yes => none
    :no => :lacking(ability)
    :unknown => :unknown(ability)
  }
}

// A path from the source, through the devices in `behind`, as far as `device`.
data Trail {
  device: Int,
  behind: List<Int> = [],
  obstacles: List<Obstacle> = [],
  // The spare cables that it has used up.
  cables: List<Int> = [],
  // The port that it has just put a new cable in, if that's marked ARC and so is also a way out.
  filled: Socket? = none,
  // The kind of plug that it came in by.
  entry: Connector? = none,
  // The picture that it's inside.
  picture: Format? = none,
}

// All that decides how a trail can go on, apart from the cables that it has used up.
data Arrival { device: Int, filled: Socket?, entry: Connector?, picture: Format? }

fn Trail.arrival(self) -> Arrival {
  Arrival { device: @device, filled: @filled, entry: @entry, picture: @picture }
}

fn Trail.cost(self) -> Int { @behind.size + @obstacles.sum(weight) }

fn Trail.note(edit self, obstacle: Obstacle?) {
  if obstacle is some(found) and not @obstacles.has(found) { @obstacles.push(found) }
}

// Notes what a carrier may not do for a trail's signal, or for the picture that it's inside.
fn Survey.inspect(self, edit trail: Trail, carrier: Carrier) {
  for format in @formats(trail) { trail.note(@doubt_about(:support(carrier, format))) }
}

fn Survey.formats(self, trail: Trail) -> List<Format> {
  if trail.picture is some(picture) { [@demand.format, picture] } else { [@demand.format] }
}

// This is Dijkstra's algorithm. A device may be worth reaching again by another kind of plug, free
// of the picture, or by another port if the first one filled a way out.
fn Survey.closest_path(self) -> Trail? {
  var open: List<Trail> = [Trail { device: @demand.source }], reached = Set<Arrival>()
  loop {
    trail = copy try open.min_by(candidate => candidate.cost())
    if trail.device == @demand.target { return trail }
    reached.add(trail.arrival())
    open.extend(@extensions(trail))
    open.retain(
      it => not reached.has(it.arrival())
        and not reached.has(Arrival { ..it.arrival(), filled: none })
    )
  }
}

fn Survey.extensions(self, trail: Trail) -> List<Trail> {
  var found = List<Trail>()
  here = @setup.device(trail.device) else return found
  for from in here.ports.filter(port => could_carry(port.connector, @demand.format)) {
    for there in @setup.devices {
      if there.id == here.id or trail.behind.has(there.id) { continue }
      for to in there.ports.filter(port => could_join(from, port, @demand.format)) {
        for leaving in @departures(trail, here.socket(from), there.socket(to)) {
          found.push(@extended(leaving, here.socket(from), there.socket(to), from))
        }
      }
    }
  }

  found
}

// A trail as it leaves for a hop. Sound that branches off its picture has two ways to go on: with
// the picture scaled down, or still inside it.
fn Survey.departures(self, trail: Trail, from: Socket, to: Socket) -> List<Trail> {
  for route in @pictures {
    is_shared = route.hops.any(hop => hop.from() == from and hop.to() == to)
    if is_shared { return [Trail { ..trail, picture: route.format }] }
  }

  var freed = Trail { ..trail, picture: none }
  if trail.picture is none or @setup.frees_sound(from) { return [freed] }
  freed.note(@doubt_about(:skill(from.device, :scale)))
  [freed, trail]
}

fn could_join(from: Port, to: Port, format: Format) -> Bool {
  has_return_channel = from.return_channel is not none and to.return_channel is not none
  from.connector == to.connector
    and from.direction != to.direction
    and (from.direction == :output or (has_return_channel and format.medium == :sound))
}

// Adds a hop to a trail. `exit` is the port at `from`.
fn Survey.extended(self, trail: Trail, from: Socket, to: Socket, exit: Port) -> Trail {
  is_return = exit.direction == :input
  var next = Trail {
    ..trail,
    device: to.device,
    behind: trail.behind + [from.device],
    entry: exit.connector,
  }

  @inspect(edit next, :sender(from.device))
  next.note(@conversion_doubt(trail, from))
  @inspect(edit next, port_carrier(from, is_return))
  if @links.first_where(link => link.touches(from) and link.touches(to)) is some(link) {
    @inspect(edit next, :cable(link.cable))
    next.filled = none
  } else {
    (output, input) = if is_return { (to, from) } else { (from, to) }
    next.note(@blocker(from))
    if trail.filled == from and trail.behind.last() is some(previous) {
      next.note(:needed_twice(from, previous, to.device))
    }

    next.note(@blocker(to))
    @lay_cable(edit next, exit.connector, output, input)
    next.filled = if @setup.port(to)?.return_channel is none { none } else { to }
  }

  @inspect(edit next, port_carrier(to, is_return))
  other_input = @settings.first_where(setting => setting.device == to.device and setting != to)
  next.note(other_input.map(setting => Obstacle.on_other_input(setting)))
  next
}

// A file can mark ARC on a plug other than HDMI, and a sound's trail may go backward there. That
// port is blamed. A conversion that only it would make possible isn't, since no form lists it.
fn Survey.conversion_doubt(self, trail: Trail, exit: Socket) -> Obstacle? {
  needed = try @setup.conversion(try trail.entry, exit)
  possible = (try @setup.device(exit.device)).possible_skills()
  if needed is :skill(_, skill) and possible.has(skill) { @doubt_about(needed) } else { none }
}

// Why a new cable can't go in a port, if it can't.
fn Survey.blocker(self, socket: Socket) -> Obstacle? {
  if @links.first_where(link => link.touches(socket)) is some(link) {
    return :taken(socket, if link.output == socket { link.input } else { link.output })
  }

  is_far = @setup.device(socket.device)?.is_out_of_reach else false
  if is_far and not @setup.cables.any(cable => cable.is_pinned_to(socket)) {
    return :out_of_reach(socket.device)
  }

  none
}

// Takes the most promising spare cable. One that can't do the job is named only if it's pinned
// here, since otherwise the point is that no cable can.
fn Survey.lay_cable(self, edit trail: Trail, connector: Connector, output: Socket, input: Socket) {
  formats = @formats(trail)
  spares = @setup.cables.filter(cable => {
    cable.connector == connector
      and not trail.cables.has(cable.id)
      and not @links.any(link => link.cable == cable.id)
      and @reaches(trail, cable, :output, output)
      and @reaches(trail, cable, :input, input)
      and (cable.is_pinned() or formats.all(format => cable.answer(format) != :no))
  })

  best = spares.min_by(cable => @drawbacks(cable, formats)) else {
    if @is_waiting_on_pin(trail, output) and @is_waiting_on_pin(trail, input) {
      trail.note(:pinned_apart(output, input))
    } else {
      trail.note(:no_cable(connector, output.device, input.device, trail.picture))
    }

    return
  }

  trail.cables.push(best.id)
  @inspect(edit trail, :cable(best.id))
}

fn Survey.drawbacks(self, cable: Cable, formats: [Format]) -> Int {
  formats.filter_map(format => @doubt_about(:support(:cable(cable.id), format))).sum(weight)
}

// A port that's blocked has been reported already, so any loose end is allowed to reach it.
fn Survey.reaches(self, trail: Trail, cable: Cable, end: Direction, socket: Socket) -> Bool {
  @setup.may_plug(cable, end, socket) or (cable.pin(end) is none and @is_blocked(trail, socket))
}

fn Survey.is_waiting_on_pin(self, trail: Trail, socket: Socket) -> Bool {
  not @is_blocked(trail, socket) and @setup.cables.any(cable => cable.is_pinned_to(socket))
}

fn Survey.is_blocked(self, trail: Trail, socket: Socket) -> Bool {
  trail.filled == socket or @blocker(socket) is not none
}
