// A wiring that's being built, one move at a time, with a way to take each move back.
//
// The search never chooses cables. Each link only records the formats that it needs, and the cables
// are matched to the links, and swapped round, as those needs grow.
import ../rules/setup { Setup }
import ../rules/wiring { Link }
import ./allowance { Allowance }
import ./network { Formats, Move, Network, Wish, pictures }
import ./tally { Need }

// `move` is the one that made the link.
data Plugged { move: Int, needs: Formats, cable: Int? }

// What a device listens to in one activity, counting any picture that the sound is inside.
data Feed { move: Int, formats: Formats }

pub type Patch {
  // For each jack, the one that it's joined to.
  peers: List<Int?>,
  // For each output jack, its link.
  plugged: List<Plugged?>,
  // For each cable, the output jack whose link has it.
  holders: List<Int?>,
  // For each activity and device, its feed.
  feeds: List<Feed?>,
  link_count: Int = 0,
  // Any limit on the changes from today's wiring.
  allowance: Allowance? = none,
}

// What a move changed, so that it can be taken back. `needs` is none if the link wasn't there
// before. `onward` has the moves by which a picture followed its sound from there.
pub type MoveRecord {
  move: Int,
  slot: Int,
  feed: Feed?,
  needs: Formats?,
  onward: List<MoveRecord> = [],
}

// Starts with only the cables that are pinned at both ends.
pub fn Patch.new(setup: Setup, network: Network) -> Patch {
  var patch = Patch {
    peers: List.filled(network.jacks.size, none),
    plugged: List.filled(network.jacks.size, none),
    holders: List.filled(setup.cables.size, none),
    feeds: List.filled(network.activity_count * network.device_count(), none),
  }

  for index, move in network.moves {
    is_fixed = move.cables.any(cable => wiring.pinned_link(setup.cables[cable]) is not none)
    if is_fixed and not move.is_return { _ = patch.plug(network, index, 0) }
  }

  patch
}

// The same wiring, from now on held to a limit.
pub fn Patch.limited(take self, network: Network, take allowance: Allowance) -> Patch {
  var counted = allowance
  for link in @needs() { counted.recount(network, link.move, none, link.formats) }
  Patch { ..self, allowance: counted }
}

// What the search keeps low: the quick count of changes if there's a limit, and otherwise links.
pub fn Patch.outlay(self) -> Int { @allowance?.least else @link_count }

pub fn Patch.is_limited(self) -> Bool { @allowance is not none }

pub fn Patch.is_within_limit(self, network: Network) -> Bool {
  allowance = @allowance else return true
  allowance.covers(network, @needs())
}

pub fn Patch.has_link(self, move: Move) -> Bool { @peers[move.output] == move.input }

// Whether a move takes a free port that has a free twin before it. The search can skip such a move,
// since the twin leads to plans that are just as good.
pub fn Patch.skips_a_twin(self, network: Network, move: Move) -> Bool {
  [move.output, move.input].any(jack => {
    twin = network.jacks[jack].twin else return false
    @peers[jack] is none and @peers[twin] is none
  })
}

// Sends a wish's signal over a move. Returns none, with nothing changed, if that can't be done.
pub fn Patch.advance(edit self, network: Network, index: Int, wish: Wish) -> MoveRecord? {
  move = network.moves[index]
  if (move.formats & wish.format) == 0 { return none }
  is_open = @peers[move.output] is none and @peers[move.input] is none
  if not is_open and not @has_link(move) { return none }

  here = network.jacks[move.to()].device
  slot = network.slot(wish.activity, here)
  feed = @feeds[slot]
  if feed is some(other) and other.move != index { return none }

  formats = try @sent(network, move, wish)
  var record = MoveRecord { move: index, slot, feed, needs: @plugged[move.output]?.needs }
  needs = (record.needs else 0) | formats
  @recount(network, index, record.needs, needs)
  if @allowance?.is_overdrawn() == true or not @plug(network, index, needs) {
    @recount(network, index, needs, record.needs)
    return none
  }

  @feeds[slot] = Feed { move: index, formats: (feed?.formats else 0) | formats }

  // If the sound was wired first, it's now inside this picture, which has to go on with it.
  if feed is some(sound) and (wish.format & pictures & ~sound.formats) != 0 {
    for next in @sound_moves(network, wish.activity, here) {
      followed = @advance(network, next, wish) else {
        @retreat(network, record)
        return none
      }

      record.onward.push(followed)
    }
  }

  record
}

// None means that there's no link.
fn Patch.recount(edit self, network: Network, move: Int, before: Formats?, after: Formats?) {
  if before is none { @link_count += 1 }
  if after is none { @link_count -= 1 }
  if edit @allowance is some(allowance) { allowance.recount(network, move, before, after) }
}

// A wish's format, with any picture that it's still inside on a move. This is none if the move
// can't carry both, or would take a conversion that isn't known.
fn Patch.sent(self, network: Network, move: Move, wish: Wish) -> Formats? {
  exit = network.jacks[move.from()]
  arriving = @feeds[network.slot(wish.activity, exit.device)] else return wish.format
  entry = network.jacks[network.moves[arriving.move].to()]
  if exit.unconverted.has(entry.port.connector) { return none }
  formats = if exit.frees_sound { wish.format } else { wish.format | (arriving.formats & pictures) }
  if (move.formats & formats) == formats { formats } else { none }
}

// The moves by which an activity's sound leaves a device without coming free.
fn Patch.sound_moves(self, network: Network, activity: Int, device: Int) -> List<Int> {
  feeds = @feeds[network.slot(activity, 0)..network.slot(activity + 1, 0)]
  feeds.filter_map(feed => feed?.move).filter(index => {
    exit = network.jacks[network.moves[index].from()]
    exit.device == device and not exit.frees_sound
  })
}

// Takes back the latest move. Any cables that it swapped can stay, since they still suit.
pub fn Patch.retreat(edit self, network: Network, record: MoveRecord) {
  for later in reverse record.onward { @retreat(network, later) }
  move = network.moves[record.move]
  @feeds[record.slot] = record.feed
  link = @plugged[move.output] else panic("a move that was made has a link")
  @recount(network, record.move, link.needs, record.needs)
  if record.needs is some(needs) {
    @plugged[move.output] = Plugged { ..link, needs }
    return
  }

  if link.cable is some(cable) { @holders[cable] = none }
  @plugged[move.output] = none
  @peers[move.output] = none
  @peers[move.input] = none
}

// Makes a link, or raises its needs. Returns false, with nothing changed, if the cables run out.
fn Patch.plug(edit self, network: Network, index: Int, needs: Formats) -> Bool {
  move = network.moves[index]
  before = @plugged[move.output]
  held = before?.cable
  @plugged[move.output] = Plugged { move: index, needs, cable: held }
  if held is some(cable) {
    if (network.cable_formats[cable] & needs) == needs { return true }
    @holders[cable] = none
  }

  var asked = List<Int>()
  if not @find_cable(network, move.output, edit asked) {
    @plugged[move.output] = before
    if held is some(cable) { @holders[cable] = move.output }
    return false
  }

  @peers[move.output] = move.input
  @peers[move.input] = move.output
  true
}

// Gives a link a spare cable, or else one whose holder can find another. This is the augmenting
// path of bipartite matching.
fn Patch.find_cable(edit self, network: Network, output: Int, edit asked: List<Int>) -> Bool {
  link = @plugged[output] else panic("only a link needs a cable")
  for may_swap in [false, true] {
    for cable in network.moves[link.move].cables {
      if (network.cable_formats[cable] & link.needs) != link.needs { continue }
      if @holders[cable] is some(holder) {
        if not may_swap or asked.has(cable) { continue }
        asked.push(cable)
        if not @find_cable(network, holder, edit asked) { continue }
      }

      @holders[cable] = output
      @plugged[output] = Plugged { ..link, cable }
      return true
    }
  }

  false
}

pub fn Patch.needs(self) -> List<Need> {
  @plugged.filter_map(link => link.map(it => Need { move: it.move, formats: it.needs }))
}

fn Patch.link_at(self, setup: Setup, network: Network, output: Int) -> Link? {
  Link {
    cable: setup.cables[try @plugged[output]?.cable].id,
    output: network.jacks[output].socket,
    input: network.jacks[try @peers[output]].socket,
  }
}

pub fn Patch.links(self, setup: Setup, network: Network) -> List<Link> {
  var links = List<Link>()
  for output in 0..network.jacks.size {
    if @link_at(setup, network, output) is some(link) { links.push(link) }
  }

  links
}
