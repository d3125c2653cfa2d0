// Lists the ways that one wish could be added to a wiring.
import ./network { Network, Wish }
import ./patch { Patch }

// The moves from a source to a target.
pub type Way = List<Int>

pub type Scout {
  wish: Wish,
  // It stops once it has found this many ways, or has tried `effort` moves.
  enough: Int,
  pub readonly effort: Int,
  pub readonly ways: List<Way> = [],
  // Whether it turned back anywhere for want of more to spend.
  pub readonly wanted_more: Bool = false,
  trail: Way = [],
}

// With `price`, it lists only the ways that add exactly that to the patch's outlay. The patch ends
// as it began, though its cables may have been swapped.
pub fn scout(
  network: Network,
  edit patch: Patch,
  wish: Wish,
  effort: Int,
  enough: Int = Int.max_value(),
  price: Int? = none,
) -> Scout {
  var found = Scout { wish, enough, effort }
  found.explore(network, edit patch, wish.source, price.map(it => patch.outlay() + it))
  found.ways.sort_by(way => way.size)
  found
}

fn Scout.explore(edit self, network: Network, edit patch: Patch, device: Int, outlay: Int?) {
  if device == @wish.target {
    if outlay is none or outlay == patch.outlay() { @ways.push(@trail) }
    return
  }

  for index in network.exits[device] {
    if @ways.size >= @enough or @effort <= 0 { return }
    @effort -= 1
    move = network.moves[index]
    next = network.jacks[move.to()].device
    if patch.skips_a_twin(network, move) or @has_visited(network, next) { continue }
    record = patch.advance(network, index, @wish) else continue
    if outlay is some(most) and patch.outlay() > most {
      @wanted_more = true
    } else {
      @trail.push(index)
      @explore(network, edit patch, next, outlay)
      _ = @trail.pop()
    }

    patch.retreat(network, record)
  }
}

fn Scout.has_visited(self, network: Network, device: Int) -> Bool {
  device == @wish.source
    or @trail.any(index => network.jacks[network.moves[index].to()].device == device)
}
