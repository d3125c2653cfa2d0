// Looks for a wiring that grants every wish in a list, by backtracking.
import ./network { Network, Wish }
import ./patch { MoveRecord, Patch }
import ./ways { Way }

// `found` has a way for each wish.
pub type Outcome = found(List<Way>) | impossible | gave_up

// A wish with this many ways isn't urgent, so there's no need to count further.
const plenty = 6

const first_round_effort = 4000

// Counting a wiring's changes takes about as long as trying this many moves.
const count_effort = 50

type Search { patch: Patch, chosen: List<Way?>, dead_ends: List<Int>, effort: Int }

// Adds to `start`, trying about `effort` moves at most. It works in rounds that double in length.
// Each begins with the wishes that have hit the most dead ends, so that a clash between a few of
// them isn't rediscovered under every arrangement of the rest.
pub fn solve(network: Network, start: Patch, wishes: [Wish], effort: Int) -> Outcome {
  var search = Search {
    patch: start,
    chosen: List.filled(wishes.size, none),
    dead_ends: List.filled(wishes.size, 1),
    effort: 0,
  }

  var left = effort, round = first_round_effort
  while left > 0 {
    search.effort = min(round, left)
    left -= search.effort
    if search.finish(network, wishes) { return :found(search.chosen.filter_map(way => way)) }
    if search.effort > 0 { return :impossible }
    round *= 2
  }

  :gave_up
}

// Sends a wish along a way that's known to be open.
pub fn follow(
  network: Network,
  edit patch: Patch,
  wish: Wish,
  way: Way,
) -> ignorable List<MoveRecord> {
  way.map(move => patch.advance(network, move, wish) else panic("the way was scouted"))
}

// Returns false, with the patch as it was, if the remaining wishes can't all be granted.
fn Search.finish(edit self, network: Network, wishes: [Wish]) -> Bool {
  urgent = @most_urgent(network, wishes) else return true

  // The ways that need the fewest new cables or changes go first, which keeps the wiring tidy.
  var price = 0
  loop {
    scout = ways.scout(network, edit @patch, wishes[urgent], @effort, price: price)
    @effort = scout.effort
    for way in scout.ways {
      if @try_way(network, wishes, urgent, way) { return true }
      if @effort <= 0 { return false }
    }

    if not scout.wanted_more { return false }
    price += 1
  }
}

fn Search.try_way(edit self, network: Network, wishes: [Wish], index: Int, way: Way) -> Bool {
  records = follow(network, edit @patch, wishes[index], way)
  @chosen[index] = way
  if @may_go_on(network, index) and @finish(network, wishes) { return true }
  @chosen[index] = none
  for record in reverse records { @patch.retreat(network, record) }
  false
}

// Whether the wiring is within any limit on changes, now that a wish has been granted.
fn Search.may_go_on(edit self, network: Network, index: Int) -> Bool {
  if not @patch.is_limited() { return true }
  @effort -= count_effort
  if @patch.is_within_limit(network) { return true }
  @dead_ends[index] += 1
  false
}

// The waiting wish with the fewest ways for the trouble that it has caused.
fn Search.most_urgent(edit self, network: Network, wishes: [Wish]) -> Int? {
  var urgent: Int? = none, least_room = 0.0
  for index, wish in wishes {
    if @chosen[index] is not none { continue }
    scout = ways.scout(network, edit @patch, wish, @effort, enough: plenty)
    @effort = scout.effort
    if scout.ways.is_empty() {
      @dead_ends[index] += 1
      return index
    }

    room = F64(scout.ways.size) / F64(@dead_ends[index])
    if urgent is none or room < least_room { (urgent, least_room) = (index, room) }
  }

  urgent
}
