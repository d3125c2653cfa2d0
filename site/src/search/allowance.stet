// A limit on the changes that a wiring may take, as it's built up link by link.
//
// Counting them exactly is too slow to do at every move. So this keeps a quick count that's never
// too high: each port that gets an end which isn't there already is a change of its own.
import ./network { Formats, Network, Wish }
import ./tally { Need, Tally }

pub type Allowance {
  tally: Tally,
  pub limit: Int,
  // For each device, what the links from its outputs have cost, and what they're bound to.
  spent: List<Int>,
  floors: List<Int>,
  // The quick count.
  pub readonly least: Int,
}

// It starts with the lowest limit that could be enough for these wishes.
pub fn Allowance.new(take tally: Tally, network: Network, wishes: [Wish]) -> Allowance {
  spent = List.filled(network.device_count(), 0)
  var floors = copy spent
  for wish in wishes.filter(it => it.source != it.target) {
    floors[wish.source] = max(floors[wish.source], first_link_price(tally, network, wish))
  }

  least = tally.to_pin + floors.sum()
  Allowance { tally, limit: least, spent, floors, least }
}

// Sound that leaves by ARC uses a link from another device's output, which is counted there.
fn first_link_price(tally: Tally, network: Network, wish: Wish) -> Int {
  exits = network.exits[wish.source].filter(it => (network.moves[it].formats & wish.format) != 0)
  exits
      .map(exit => if network.moves[exit].is_return {
        0
      } else {
        tally.arrivals(network, exit, wish.format)
      })
      .min()
    else panic("the wish has a way")
}

// Counts a change in the formats that a link needs, where none means that there's no link.
pub fn Allowance.recount(
  edit self,
  network: Network,
  move: Int,
  before: Formats?,
  after: Formats?,
) {
  if before == after { return }
  device = network.jacks[network.moves[move].output].device
  counted = max(@spent[device], @floors[device])
  if before is some(formats) { @spent[device] -= @tally.arrivals(network, move, formats) }
  if after is some(formats) { @spent[device] += @tally.arrivals(network, move, formats) }
  @least += max(@spent[device], @floors[device]) - counted
}

pub fn Allowance.is_overdrawn(self) -> Bool { @least > @limit }

// The exact test. More links or formats never take fewer changes, so a no is final.
pub fn Allowance.covers(self, network: Network, links: [Need]) -> Bool {
  @tally.choose(network, links).changes <= @limit
}
