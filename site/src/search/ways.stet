// Lists the ways that one wish could be added to a wiring.
import ./network { Network, Wish }
import ./patch { Patch }

// The moves from a source to a target.
pub type Way = List<Int>

pub type Scout {
  wish: Wish,
  // It stops once it has found this many ways, or has tried `effort` moves.
  enough: Int,
  pub readonly effort: Int,
  pub readonly ways: List<Way> = [],
  // Whether it turned back anywhere for want of another new link.
  pub readonly wanted_more_links: Bool = false,
  trail: Way = [],
}

// With `new_links`, it lists only the ways that add exactly that many. The patch ends as it began,
// though its cables may have been swapped.
pub fn scout(
  network: Network,
  edit patch: Patch,
  wish: Wish,
  effort: Int,
  enough: Int = Int.max_value(),
  new_links: Int? = none,
) -> Scout {
  var found = Scout { wish, enough, effort }
  found.explore(network, edit patch, wish.source, new_links)
  found.ways.sort_by(way => way.size)
  found
}

fn Scout.explore(edit self, network: Network, edit patch: Patch, device: Int, new_links: Int?) {
  if device == @wish.target {
    if (new_links else 0) == 0 { @ways.push(@trail) }
    return
  }

  for index in network.exits[device] {
    if @ways.size >= @enough or @effort <= 0 { return }
    @effort -= 1
    move = network.moves[index]
    next = network.jacks[move.to()].device
    is_new = not patch.has_link(move)
    if patch.skips_a_twin(network, move) or @has_visited(network, next) { continue }
    step = patch.advance(network, index, @wish) else continue
    if is_new and new_links == 0 {
      @wanted_more_links = true
    } else {
      @trail.push(index)
      @explore(
        network,
        edit patch,
        next,
        if is_new { new_links.map(left => left - 1) } else { new_links },
      )
      _ = @trail.pop()
    }

    patch.retreat(network, step)
  }
}

fn Scout.has_visited(self, network: Network, device: Int) -> Bool {
  device == @wish.source
    or @trail.any(index => network.jacks[network.moves[index].to()].device == device)
}
