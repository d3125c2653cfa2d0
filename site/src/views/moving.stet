// What to move, to get from today's wiring to the plan's.
import ../room
import ../rules/plan { Plan }
import ../rules/steps
import ../words
import ./parts { Section }

pub view WhatToMove(plan: Plan) {
  live listed = steps.in_order(plan)

  // Steps from a wiring that's no longer today's could put a plug in a full port.
  <Section
    class="moving"
    class.outdated={plan.setup.cables != room.setup.cables}
    title="What to move"
    hint="From today’s wiring to the plan’s, in this order."
  >
    <div class="panel stack">
      if @listed.is_empty() {
        <p class="count">"There’s nothing to move."</p>
      } else {
        <p class="count">{words.changes(steps.change_count(plan))}</p>
        <ol>
          for index, step in @listed key index { <li>{words.step(plan.setup, step)}</li> }
        </ol>
      }
    </div>
  </Section>
}
