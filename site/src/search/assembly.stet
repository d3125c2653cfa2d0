// Puts the ways that a search has found together, as a wiring and then as a checked plan.
import ../rules/formats { Format }
import ../rules/gear { Demand }
import ../rules/plan { Plan }
import ../rules/routes { Hop, Route }
import ../rules/setup { Setup }
import ../rules/wiring { Link }
import ./network { Network, Wish }
import ./patch { Patch }
import ./solver
import ./ways { Way }

// Sends each wish along its way.
pub fn wired(network: Network, take bare: Patch, wishes: [Wish], ways: [Way]) -> Patch {
  var patch = bare
  for index, way in ways { solver.follow(network, edit patch, wishes[index], way) }
  patch
}

// The plan that keeps each promise along its way, through the cables of `links`.
pub fn checked_plan(
  setup: Setup,
  network: Network,
  links: [Link],
  promises: [(Demand, Format)],
  ways: [Way],
) -> Plan {
  claim identical(result.setup, setup)
  claim result.routes.map(route => route.promise()) == promises

  routes = List.filled_by(promises.size, index => {
    (demand, format) = promises[index]
    Route { demand, format, hops: ways[index].map(move => hop_for(network, links, move)) }
  })

  Plan.checked(setup, links, routes) else panic("the search broke a rule")
}

fn hop_for(network: Network, links: [Link], index: Int) -> Hop {
  move = network.moves[index]
  output = network.jacks[move.output].socket
  link = links.first_where(it => it.output == output) else panic("every move was followed")
  Hop { link, is_return: move.is_return }
}
