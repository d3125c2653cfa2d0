// Finds the wiring that's nearest to today's, of those that get each demand just what it would get
// without notes.
import ../rules/plan { Plan }
import ../rules/routes { Hop, Route }
import ../rules/setup { Setup }
import ../rules/wiring { Link }
import ./network { Network, Wish, wish_for }
import ./patch { Patch }
import ./planner { Proposal }
import ./solver
import ./tally { Tally }
import ./ways { Way }

pub fn propose(setup: Setup) -> Proposal {
  if not setup.has_notes() { return planner.propose(setup) }
  afresh = planner.propose(setup.without_notes())
  rewirer = Rewirer(setup, afresh.plan.routes)
  ways = afresh.plan.routes.map(route => route.hops.map(hop => rewirer.network.move_for(hop)))
  Proposal { ..afresh, plan: rewirer.plan(setup, afresh.plan.routes, ways) }
}

// There's a wish for each route of the plan without notes.
type Rewirer { network: Network, bare: Patch, tally: Tally, wishes: List<Wish> }

fn Rewirer.new(setup: Setup, routes: [Route]) -> Rewirer {
  network = Network(setup)
  wishes = routes.map(it => wish_for(setup, it.demand, it.format) else panic("it was granted"))
  Rewirer { bare: Patch(setup, network), tally: Tally(setup, network), network, wishes }
}

fn Rewirer.wired(self, ways: [Way]) -> Patch {
  var patch = @bare
  for index, way in ways { solver.follow(@network, edit patch, @wishes[index], way) }
  patch
}

// The same promises as `routes`, kept along these ways with the cables that take fewest changes.
fn Rewirer.plan(self, setup: Setup, routes: [Route], ways: [Way]) -> Plan {
  needs = @wired(ways).needs()
  var links = List<Link>()
  for index, cable in @tally.choose(@network, needs).cables {
    move = @network.moves[needs[index].move]
    (output, input) = (@network.jacks[move.output].socket, @network.jacks[move.input].socket)
    links.push(Link { cable: setup.cables[cable].id, output, input })
  }

  rerouted = List.filled_by(routes.size, index => Route {
    ..routes[index],
    hops: ways[index].map(move => @hop(links, move)),
  })

  Plan.checked(setup, links, rerouted) else panic("the search broke a rule")
}

fn Rewirer.hop(self, links: [Link], index: Int) -> Hop {
  move = @network.moves[index]
  output = @network.jacks[move.output].socket
  link = links.first_where(it => it.output == output) else panic("every move was followed")
  Hop { link, is_return: move.is_return }
}
