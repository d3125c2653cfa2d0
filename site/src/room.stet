// The owner's setup, which is saved in the browser, and the plan that follows from it.
import json
import router
import storage
import worker
import extra/undo
import ./example
import ./rules/edits { Edit }
import ./rules/setup { Setup }
import ./search/advice { Advice, Prospect, Topic, advise, prospects }
import ./search/planner { Proposal }
import ./search/rewiring

var history = undo.History<Setup>.new(max_steps: 200)

// An undo mustn't erase what another tab has done since.
live store = storage.slot(
  "setup",
  example.living_room(),
  from_text: read_setup,
  on.outside_change: @history.clear(),
)

pub live setup = @store.value
pub live is_unreadable = @store.is_unreadable
pub live can_undo = @history.can_undo()
pub live can_redo = @history.can_redo()

// The latest plan. For a moment after a change, it's still that of the setup before.
pub var proposal: Proposal? = none
pub live is_planning = @proposal?.plan.setup != @setup

// Whether a change has made that plan untrue, so that it mustn't be shown.
pub live is_outdated = @is_planning and @proposal?.plan.holds_in(@setup) == false

// What works with nothing moved. That too mustn't be shown once a change has made it untrue.
var today_for_proposal: Proposal? = none

pub live today = if @is_planning
    and @today_for_proposal?.plan.holds_in(@setup.as_wired_today()) == false {
  none
} else {
  @today_for_proposal
}

var advice_for_proposal: List<Advice>? = none
pub live suggestions = if @is_planning { none } else { @advice_for_proposal }

var prospects_for_proposal: List<Prospect> = []
pub live open_prospects = if @is_planning { [] } else { @prospects_for_proposal }

// The searches run in a worker, or here if the browser can't start one.
task keep_planning {
  restart on @setup

  find_prospects.stop()
  current = @setup
  (found, unmoved) = await worker.run(() => proposals(current)) else proposals(current)
  @proposal = found
  @today_for_proposal = unmoved
  @advice_for_proposal = none
  find_prospects(found)
  @advice_for_proposal = await worker.run(() => advise(found.plan)) else advise(found.plan)
}

fn proposals(current: Setup) -> (Proposal, Proposal?) {
  (rewiring.propose(current), planner.for_today(current))
}

// This runs beside the advice, since in a big room either can take a while. The skills are far
// fewer than the formats, so their questions don't wait for the rest.
action find_prospects(found: Proposal) {
  restart if running

  @prospects_for_proposal = []
  for topic in Topic.all {
    more = await worker.run(() => prospects(found, topic)) else prospects(found, topic)
    @prospects_for_proposal += more
  }
}

task guard_unstored {
  run while @store.has_failed

  await router.ask_before_leaving("Your changes couldn’t be saved. Leave anyway?")
}

pub fn read_setup(text: Str) -> Setup? {
  found = try json.try_decode<Setup>(text)
  if edits.is_consistent(found) { found } else { none }
}

// Returns whether the setup changed. A button that vanishes or shifts as the plan changes calls
// double_press.stet instead.
pub fn change(wanted: Edit) -> ignorable Bool {
  before = @store.change(saved => {
    previous = copy saved
    edits.apply(edit saved, wanted)
    previous
  })

  if before == @setup { return false }
  @history.record(before)
  true
}

// A tab that was frozen may not have heard of another's changes.
pub fn catch_up() { @store.read_again() }

pub fn undo_change() {
  catch_up()
  var current = copy @setup
  if @history.undo(edit current) { @store.set(current) }
}

pub fn redo_change() {
  catch_up()
  var current = copy @setup
  if @history.redo(edit current) { @store.set(current) }
}
