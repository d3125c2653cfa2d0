// What to move, to get from today's wiring to the plan's.
import icons { Icon }
import widgets/toasts
import ../double_press
import ../planning
import ../room
import ../rules/edits { Edit }
import ../rules/gear { Cable, Direction }
import ../rules/plan { Plan }
import ../rules/setup { Setup }
import ../rules/steps { Step }
import ../words
import ./parts { Section }

pub view WhatToMove(plan: Plan, may_take_fewer: Bool) {
  live listed = steps.in_order(plan)

  // Steps from a wiring that's no longer today's could put a plug in a full port.
  <Section
    class="moving"
    class.outdated={plan.setup.cables != room.setup.cables}
    title="What to move"
    hint="From today’s wiring to the plan’s. Tick off each step once you’ve made it."
  >
    <div class="panel stack" tabindex="-1">
      if @listed.is_empty() {
        <p class="count">"There’s nothing to move."</p>
      } else {
        <p class="count">{words.changes(steps.change_count(plan))}</p>
        <ol>
          for index, step in @listed key index {
            <StepRow plan={plan} step={step} awaited={steps.awaited(@listed, index)}/>
          }
        </ol>
      }
      if may_take_fewer {
        <p class="caveat">"There were too many wirings to try, so fewer changes may do."</p>
      }
      for cable in plan.setup.cables {
        for end in Direction.all { <FarEnd setup={plan.setup} cable={cable} end={end}/> }
      }
    </div>
  </Section>
}

view StepRow(plan: Plan, step: Step, awaited: Int?) {
  text = words.step(plan.setup, step)
  reason = awaited.map(index => "That port is taken until step {index + 1} is done.")

  fn tick_off(event: PointerEvent) {
    is_noted = double_press.change_from_vanishing_button(:note_step(plan, step), event)
    if is_noted and not room.setup.has_notes() {
      toasts.show("Nothing is plugged in now, so carry on from “Plug it in”.")
    }
  }

  <li>
    <div class="task">
      <div>
        <p class="step">{text}</p>
        if reason is some(why) { <p class="waiting muted screen-only">{why}</p> }
      </div>
      <button
        class="screen-only"
        aria-label="Done: {text}"
        aria-description={reason}
        aria-disabled={planning.is_planning or awaited is not none}
        on.click={tick_off(event)}
      >
        <Icon name={icons.check}/>"Done"
      </button>
    </div>
  </li>
}

view FarEnd(setup: Setup, cable: Cable, end: Direction) {
  socket = setup.far_end(cable, end) else return
  place = words.place(setup, socket)
  pin_there = Edit.pin_far_end(cable.id, end, socket)

  <div class="far row">
    <p class="caveat">
      "{cable.name} is in {place}, which is out of reach, so the plan can’t rely on it."
    </p>
    <button
      class="small screen-only"
      aria-label="Pin {cable.name} to {place}"
      on.click={double_press.change_from_vanishing_button(pin_there, event)}
    >
      <Icon name={icons.pin}/>"Pin it there"
    </button>
  </div>
}
