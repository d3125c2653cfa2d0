// Counts the changes from today's wiring that a set of links would take, with the best cables.
import graph
import ../rules/gear { Cable, Direction }
import ../rules/setup { Setup }
import ./network { Formats, Move, Network }

// A link, and the formats that its cable has to carry.
pub data Need { move: Int, formats: Formats }

// Where a cable's end is once the pins have had their way. An end that a pin has pushed out of its
// port is one change, whether or not it's then plugged in elsewhere.
type Home = jack(Int) | loose | pushed_out

pub type Tally {
  output_homes: List<Home> = [],
  input_homes: List<Home> = [],
  // For each jack, the cable that's at home there.
  residents: List<Int?>,
  // How many ends have to be put at their pins, and how many they push out.
  pub readonly to_pin: Int = 0,
  pushed_out: Int = 0,
}

pub fn Tally.new(setup: Setup, network: Network) -> Tally {
  var tally = Tally { residents: List.filled(network.jacks.size, none) }
  for at, cable in setup.cables {
    for end in Direction.all {
      home = home_of(setup, network, cable, end)
      if end == :output { tally.output_homes.push(home) } else { tally.input_homes.push(home) }
      if home is :jack(jack) { tally.residents[jack] = at }
      if home == :pushed_out { tally.pushed_out += 1 }
      if cable.pin(end) is some(pin) and cable.note(end) != pin { tally.to_pin += 1 }
    }
  }

  tally
}

fn home_of(setup: Setup, network: Network, cable: Cable, end: Direction) -> Home {
  if cable.pin(end) is some(pin) { return :jack(network.jack_at(pin)) }
  socket = cable.note(end) else return :loose
  is_claimed = setup.cables.any(other => other.is_pinned_to(socket))
  if is_claimed { :pushed_out } else { :jack(network.jack_at(socket)) }
}

// How many ends have to be brought to a link's two jacks, at best.
pub fn Tally.arrivals(self, network: Network, index: Int, formats: Formats) -> Int {
  move = network.moves[index]
  (at_output, at_input) = (@residents[move.output], @residents[move.input])
  if suits(network, move, at_output, formats) {
    return if at_output == at_input { 0 } else { 1 }
  }

  if suits(network, move, at_input, formats) { 1 } else { 2 }
}

fn suits(network: Network, move: Move, resident: Int?, formats: Formats) -> Bool {
  resident is some(cable) and network.can_carry(cable, formats) and move.cables.has(cable)
}

// A cable for each link, and the changes that they come to. No other choice comes to fewer.
pub data Choice { cables: List<Int>, changes: Int }

// This is more than any wiring takes, so it keeps a cable off a link that it doesn't suit.
const unsuited = 1_000_000

// There has to be a way to give each link a cable that suits it.
pub fn Tally.choose(self, network: Network, links: [Need]) -> Choice {
  cable_count = network.cable_formats.size
  var is_used = List.filled(network.jacks.size, false)
  for link in links {
    is_used[network.moves[link.move].output] = true
    is_used[network.moves[link.move].input] = true
  }

  var costs = List.filled(links.size * cable_count, u32(unsuited))
  for row, link in links {
    move = network.moves[link.move]
    for cable in move.cables {
      if not network.can_carry(cable, link.formats) { continue }
      costs[row * cable_count + cable] = @cost(@output_homes[cable], move.output, is_used)
        + @cost(@input_homes[cable], move.input, is_used)
    }
  }

  var choice = Choice { cables: [], changes: @to_pin + @pushed_out }
  for row, column in graph.min_cost_assignment(u32(links.size), u32(cable_count), costs) {
    cable = column else panic("each link has a cable")
    choice.cables.push(cable)
    choice.changes += costs[row * cable_count + cable]
  }

  choice
}

// The changes that come of putting an end in a jack. An end that has to leave its own jack is
// counted there, so it costs nothing more here.
fn Tally.cost(self, home: Home, jack: Int, is_used: [Bool]) -> u32 {
  if home == :jack(jack) { return 0 }
  has_left = home == :pushed_out or (home is :jack(own) and is_used[own])
  (if @residents[jack] is none { 0 } else { 1 }) + (if has_left { 0 } else { 1 })
}
