// A chip for each format or skill, which says yes, no or unknown.
import icons { Icon }
import ../rules/formats { Answer, Capabilities, Format }
import ../rules/gear { Device }
import ../words

table after(answer: Answer) -> Answer {
  :unknown => :yes
  :yes     => :no
  :no      => :unknown
}

table mark(answer: Answer) -> icons.Drawing {
  :unknown => icons.circle_question_mark
  :yes     => icons.check
  :no      => icons.x
}

pub view ChipKey() {
  <small class="muted">
    "Click a chip to go from unknown to yes to no. An unknown is never relied on."
  </small>
}

pub view ChipButtons(
  label: Str,
  formats: [Format],
  capabilities: Capabilities,
  on.change: Capabilities,
) {
  fn set(chosen: [Format], answer: Answer) {
    var changed = copy capabilities
    for format in chosen { changed.set(format, answer) }
    on.change(changed)
  }

  <div class="chips" role="group" aria-label={label}>
    for format in formats {
      answer = capabilities.answer(format)
      <button
        type="button"
        class="plain format {answer.name} {format.medium.name}"
        aria-label="{label} {format.label}: {answer.name}"
        on.click={set([format], after(answer))}
      >
        <Icon name={mark(answer)}/>{format.label}
      </button>
    }
    if formats.size > 2 {
      <button
        type="button"
        class="link"
        aria-label="{label} all of these"
        on.click={set(formats, :yes)}
      >
        "All"
      </button>
    }
  </div>
}

// A summary, which leaves out the formats that were ruled out.
pub view Chips(formats: [Format], capabilities: Capabilities) {
  listed = formats.filter(format => capabilities.answer(format) != :no)

  <span class="chips">
    for format in listed {
      answer = capabilities.answer(format)
      <span class="format {answer.name} {format.medium.name}">
        if answer == :unknown { "{format.label}? " } else { "{format.label} " }
      </span>
    }
    if listed.is_empty() { <span class="muted">"Nothing"</span> }
  </span>
}

pub view SkillButtons(edit device: Device) {
  <div class="chips" role="group" aria-label={words.skills_title}>
    for skill in @device.possible_skills() key skill {
      answer = @device.skill_answer(skill)
      <button
        type="button"
        class="plain format skill {answer.name}"
        aria-label="{words.skill(skill)}: {answer.name}"
        on.click={@device.set_skill(skill, after(answer))}
      >
        <Icon name={mark(answer)}/>{words.skill(skill)}
      </button>
    }
  </div>
}

pub view SkillChips(device: Device) {
  <span class="chips">
    for skill in device.possible_skills() key skill {
      answer = device.skill_answer(skill)
      <span class="format skill {answer.name}">"{words.skill(skill)}: {answer.name} "</span>
    }
  </span>
}
