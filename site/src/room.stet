// The owner's setup, which is saved in the browser, and the plan that follows from it.
import json
import storage
import worker
import ./example
import ./rules/edits { Edit }
import ./rules/setup { Setup }
import ./search/advice { Advice, advise }
import ./search/planner { Proposal }

live store = storage.slot("setup", example.living_room(), from_text: read_setup)

pub live setup = @store.value

// The latest plan. For a moment after a change, it's still that of the setup before.
pub var proposal: Proposal? = none
pub live is_planning = @proposal?.plan.setup != @setup

var advice_for_proposal: List<Advice>? = none
pub live suggestions = if @is_planning { none } else { @advice_for_proposal }

// The searches run in a worker, or here if the browser can't start one.
task keep_planning {
  restart on @setup

  current = @setup
  found = await worker.run(() => planner.propose(current)) else planner.propose(current)
  @proposal = found
  @advice_for_proposal = none
  @advice_for_proposal = await worker.run(() => advise(found.plan)) else advise(found.plan)
}

pub fn read_setup(text: Str) -> Setup? {
  found = try json.try_decode<Setup>(text)
  if edits.is_consistent(found) { found } else { none }
}

pub fn change(wanted: Edit) { @store.change(saved => edits.apply(edit saved, wanted)) }
