// The single parts that would help, each with what it gains and what it costs.
import icons { Icon }
import widgets/toasts
import ../double_press
import ../planning
import ../room
import ../rules/gear { Demand }
import ../rules/plan { Plan }
import ../search/suggestions { Suggestion }
import ../words
import ./parts { Section }

pub view Suggestions(plan: Plan) {
  // These keep their room, unseen, until the next are ready, so that the steps below don't jump.
  var last_found: List<Suggestion> = []
  live listed = planning.suggestions else @last_found

  task remember {
    restart on planning.suggestions

    if planning.suggestions is some(found) { @last_found = found }
  }

  if plan.setup.demands().all(demand => plan.meets(demand)) { return }

  <Section
    class="screen-only"
    title="One more part"
    hint="Each was tried in your room. If the one that you buy is rated for less, say so under Your gear."
  >
    <div class="layers">
      if planning.suggestions is none {
        <p class="panel muted">"Trying cables, splitters and switches…"</p>
      } else if @listed.is_empty() {
        <p class="panel muted">
          "No single cable, splitter, switch or extractor was found to help."
        </p>
      }
      if not @listed.is_empty() {
        <ul class="tiles" class.outdated={planning.suggestions is none}>
          for suggestion in @listed key suggestion.part {
            <SuggestionCard suggestion={suggestion}/>
          }
        </ul>
      }
    </div>
  </Section>
}

view SuggestionCard(suggestion: Suggestion) {
  live name = words.part(room.setup, suggestion.part)

  fn add(event: PointerEvent) {
    notice = "{@name} is now in your gear."
    is_added = double_press.change_from_vanishing_button(:add_part(suggestion.part), event)
    if is_added { toasts.show(notice, kind: :success) }
  }

  <li class="suggestion panel">
    <header>
      <h3>{@name}</h3>
      <button class="small" aria-label="Add {@name}" on.click={add(event)}>
        <Icon name={icons.plus}/>"Add"
      </button>
    </header>
    <p class="muted">{words.part_detail(suggestion.part)}</p>
    if suggestion.part is :gadget(_, _, true) {
      <p class="doubt">"It must be able to scale the picture down or drop it, and not all can."</p>
    }
    for demand in suggestion.gains key demand {
      <p><b class="gain">"Gains "</b><Mention demand={demand}/></p>
    }
    for demand in suggestion.losses key demand {
      <p><b class="loss">"Loses "</b><Mention demand={demand}/></p>
    }
    if suggestion.changes is some(count) {
      <p class="changes">
        <b>"Takes "</b>"{words.changes(count)} from today’s wiring"
        if suggestion.may_take_fewer { ", though fewer may do" }
      </p>
    }
  </li>
}

view Mention(demand: Demand) {
  "{words.demand(room.setup, demand)} for {words.activity(room.setup, demand.activity)}"
}
