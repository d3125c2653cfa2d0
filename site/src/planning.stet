// Runs the searches again whenever the setup changes, and says which of their results may be shown.
import worker
import ./room
import ./rules/setup { Setup }
import ./search/planner { Proposal }
import ./search/questions { Question, Topic, ask }
import ./search/rewiring
import ./search/suggestions { Suggestion, suggest }

// The latest plan. For a moment after a change, it's still that of the setup before.
pub var proposal: Proposal? = none
pub live is_planning = @proposal?.plan.setup != room.setup

// Whether a change has made that plan untrue, so that it mustn't be shown.
pub live is_outdated = @is_planning and @proposal?.plan.holds_in(room.setup) == false

// What works with nothing moved. That too mustn't be shown once a change has made it untrue.
var today_for_proposal: Proposal? = none

pub live today = if @is_planning
    and @today_for_proposal?.plan.holds_in(room.setup.as_wired_today()) == false {
  none
} else {
  @today_for_proposal
}

var suggestions_for_proposal: List<Suggestion>? = none
pub live suggestions = if @is_planning { none } else { @suggestions_for_proposal }

var questions_for_proposal: List<Question> = []
pub live questions = if @is_planning { [] } else { @questions_for_proposal }

// The searches run in a worker, or here if the browser can't start one.
task keep_planning {
  restart on room.setup

  find_questions.stop()
  current = room.setup
  (found, unmoved) = await worker.run(() => proposals(current)) else proposals(current)
  @proposal = found
  @today_for_proposal = unmoved
  @suggestions_for_proposal = none
  find_questions(found)
  @suggestions_for_proposal = await worker.run(() => suggest(found.plan)) else suggest(found.plan)
}

fn proposals(current: Setup) -> (Proposal, Proposal?) {
  (rewiring.propose(current), planner.for_today(current))
}

// This runs beside the suggestions, since in a big room either can take a while. The skills are far
// fewer than the formats, so their questions don't wait for the rest.
action find_questions(found: Proposal) {
  restart if running

  @questions_for_proposal = []
  for topic in Topic.all {
    more = await worker.run(() => ask(found, topic)) else ask(found, topic)
    @questions_for_proposal += more
  }
}
