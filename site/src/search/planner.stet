// Turns a setup into a checked plan. Demands are taken in order of importance, and each is kept if
// any wiring meets it along with those kept before it.
import ../rules/formats { Format }
import ../rules/gear { Demand }
import ../rules/plan { Plan }
import ../rules/setup { Setup }
import ./assembly
import ./network { Network, Wish, wish_for }
import ./patch { Patch }
import ./solver
import ./ways { Way }

// How many moves to try for one demand before giving up on it.
const usual_effort = 3_000_000

// `undecided` has the demands that the search gave up on, which may yet be possible.
// `unsettled` has those for which it gave up on a fallback. With `may_take_fewer`, it gave up on
// finding a wiring that's nearer to today's, or passed one over to keep to the goal.
pub data Proposal {
  plan: Plan,
  undecided: List<Demand>,
  unsettled: List<Demand>,
  may_take_fewer: Bool = false,
}

data Kept { demand: Demand, format: Format, wish: Wish }

type Planner {
  network: Network,
  bare: Patch,
  effort: Int,
  kept: List<Kept> = [],
  // The way for each of `kept`.
  ways: List<Way> = [],
  undecided: List<Demand> = [],
  unsettled: List<Demand> = [],
}

pub fn propose(setup: Setup, effort: Int = usual_effort, with_fallbacks: Bool = true) -> Proposal {
  claim identical(result.plan.setup, setup)

  network = Network(setup.without_notes_or_goal())
  var planner = Planner { network, bare: Patch(setup, network), effort }
  for demand in setup.demands() { _ = planner.keep(setup, demand, demand.format) }

  // Fallbacks come last, so that none of them costs another activity what it asked for.
  if with_fallbacks { planner.settle_all(setup) }

  Proposal { plan: planner.plan(setup), undecided: planner.undecided, unsettled: planner.unsettled }
}

// What each demand gets with nothing moved, if anything is noted.
pub fn for_today(setup: Setup) -> Proposal? {
  claim if result is some(today) { identical(today.plan.setup, setup.as_wired_today()) }

  if setup.has_notes() { propose(setup.as_wired_today()) } else { none }
}

// Tries to add to the wiring so far.
fn Planner.add(edit self, setup: Setup, demand: Demand, format: Format) -> Bool {
  wish = wish_for(setup, demand, format) else return false
  :found(added) = solver.solve(@network, @patch(), [wish], @effort) else return false
  @ways.extend(added)
  @kept.push(Kept { demand, format, wish })
  true
}

// Tries to add to the wiring so far, and failing that, to rewire everything.
fn Planner.keep(edit self, setup: Setup, demand: Demand, format: Format) -> Bool {
  if @add(setup, demand, format) { return true }
  wish = wish_for(setup, demand, format) else return false
  match solver.solve(@network, @bare, @wishes() + [wish], @effort) {
    :found(ways) => @ways = ways
    :impossible => return false
    :gave_up => {
      if format == demand.format { @undecided.push(demand) } else { @unsettled.push(demand) }
      return false
    }
  }

  @kept.push(Kept { demand, format, wish })
  true
}

fn Planner.settle_all(edit self, setup: Setup) {
  loop {
    met_count = @kept.size
    @unsettled.clear()
    for demand in setup.demands() {
      if not @kept.any(kept => kept.demand == demand) { @settle(setup, demand) }
    }

    if not @recover(setup, met_count) { return }
  }
}

// A later rewiring may have left a way open for a demand that the search gave up on. If so, this
// meets that demand, and drops the fallbacks to be settled again.
fn Planner.recover(edit self, setup: Setup, met_count: Size) -> Bool {
  for demand in copy @undecided {
    var retry = self
    retry.kept.truncate(met_count)
    retry.ways.truncate(met_count)
    if not retry.add(setup, demand, demand.format) { continue }
    retry.undecided.retain(other => other != demand)
    self = retry
    return true
  }

  false
}

// Keeps the best fallback that there is. A source sends only one picture and one sound at a time.
fn Planner.settle(edit self, setup: Setup, demand: Demand) {
  playing = @kept.first_where(
    kept => kept.demand.activity == demand.activity and kept.format.medium == demand.format.medium
  )?.format
  for format in demand.format.fallbacks() {
    if (playing else format) == format and @keep(setup, demand, format) { return }
  }
}

fn Planner.wishes(self) -> List<Wish> { @kept.map(kept => kept.wish) }

fn Planner.patch(self) -> Patch { assembly.wired(@network, @bare, @wishes(), @ways) }

fn Planner.plan(self, setup: Setup) -> Plan {
  promises = @kept.map(kept => (kept.demand, kept.format))
  assembly.checked_plan(setup, @network, @patch().links(setup, @network), promises, @ways)
}
