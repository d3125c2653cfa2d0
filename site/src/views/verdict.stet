// Whether one demand is met, and if it isn't, what's in the way.
import icons { Icon }
import ../double_press
import ../planning
import ../room
import ../rules/formats { Answer, Format }
import ../rules/gear { Demand }
import ../rules/plan { Plan }
import ../rules/setup { Ability }
import ../search/bottleneck
import ../search/planner { Proposal }
import ../words

pub view Verdict(demand: Demand) {
  medium = demand.format.medium

  <li>
    <span class="medium {medium.name}">
      <Icon name={if medium == :picture { icons.monitor } else { icons.volume_2 }}/>
    </span>
    <span class="wanted">{words.demand(room.setup, demand)}</span>
    if not planning.is_outdated
        and planning.proposal is some(proposal)
        and proposal.plan.setup.demands().has(demand) {
      <Outcome proposal={proposal} demand={demand}/>
    } else {
      <span class="outcome muted">"Checking…"</span>
    }
  </li>
}

type Grade = works | only(Format) | undecided | blocked

fn grade_of(proposal: Proposal, demand: Demand) -> Grade {
  if proposal.plan.meets(demand) { return :works }
  if proposal.plan.route(demand) is some(fallback) { return :only(fallback.format) }
  if proposal.undecided.has(demand) { :undecided } else { :blocked }
}

view Mark(grade: Grade) {
  match grade {
    :works => <span class="mark good"><Icon name={icons.check}/>"Works"</span>
    :only(format) => <span class="mark doubt">"Only {format.label}"</span>
    :undecided => <span class="mark doubt">"Undecided"</span>
    :blocked => <span class="mark bad"><Icon name={icons.x}/>"Blocked"</span>
  }
}

view Outcome(proposal: Proposal, demand: Demand) {
  grade = grade_of(proposal, demand)

  <span class="outcome"><Mark grade={grade}/></span>
  if planning.today is some(today) and grade_of(today, demand) != grade {
    <span class="today">
      <span class="muted">"Today: "</span><Mark grade={grade_of(today, demand)}/>
    </span>
  }
  if grade == :works { return }

  obstacles = bottleneck.find(proposal.plan, demand)

  <div class="bottleneck">
    <strong>"Bottleneck"</strong>
    for index, obstacle in obstacles key index {
      <p>{words.obstacle(proposal.plan.setup, obstacle, demand)}</p>
      if obstacle is :unknown(blank) {
        <AnswerButtons plan={proposal.plan} blank={blank}/>
      }
    }
    for question in planning.questions key question {
      if question.demand != demand or obstacles.has(:unknown(question.blank)) { continue }
      <p>{words.question(proposal.plan.setup, question.blank)}</p>
      <AnswerButtons plan={proposal.plan} blank={question.blank}/>
    }
    if proposal.undecided.has(demand) {
      <p>
        "There were too many wirings to try, so one may still exist. Pin some cables to narrow the search."
      </p>
    } else if proposal.unsettled.has(demand) {
      <p>
        "There were too many wirings to try, so a fallback may have been missed. Pin some cables to narrow the search."
      </p>
    }
  </div>
}

// Fills in a blank on the spot.
view AnswerButtons(plan: Plan, blank: Ability) {
  <div class="question screen-only">
    <span class="muted">"Check its manual:"</span>
    for is_able in [true, false] {
      answer: Answer = if is_able { :yes } else { :no }
      <button
        class="small"
        aria-label={words.ability(plan.setup, blank, is_able)}
        on.click={double_press.change_from_vanishing_button(:answer(blank, answer), event)}
      >
        if is_able { "It can" } else { "It can’t" }
      </button>
    }
  </div>
}
