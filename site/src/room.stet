// The owner's setup, which is saved in the browser, and the plan that follows from it.
import json
import storage
import worker
import ./example
import ./rules/edits { Edit }
import ./rules/setup { Setup }
import ./search/planner { Proposal }

live store = storage.slot("setup", example.living_room(), from_text: read_setup)

pub live setup = @store.value

// The latest plan. For a moment after a change, it's still that of the setup before.
pub var proposal: Proposal? = none
pub live is_planning = @proposal?.plan.setup != @setup

task keep_planning {
  restart on @setup

  current = @setup
  @proposal = await worker.run(() => planner.propose(current)) else planner.propose(current)
}

pub fn read_setup(text: Str) -> Setup? {
  found = try json.try_decode<Setup>(text)
  if edits.is_consistent(found) { found } else { none }
}

pub fn change(wanted: Edit) { @store.change(saved => edits.apply(edit saved, wanted)) }
