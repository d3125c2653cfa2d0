// A chip for each format, which says yes, no or unknown.
import icons { Icon }
import ../rules/formats { Answer, Capabilities, Format }

table after(answer: Answer) -> Answer {
  :unknown => :yes
  :yes     => :no
  :no      => :unknown
}

table mark(answer: Answer) -> icons.Drawing {
  :unknown => icons.circle_question_mark
  :yes     => icons.check
  :no      => icons.x
}

pub view ChipKey() {
  <small class="muted">
    "Click a format to go from unknown to yes to no. An unknown is never relied on."
  </small>
}

pub view ChipButtons(
  label: Str,
  formats: [Format],
  capabilities: Capabilities,
  on.change: Capabilities,
) {
  fn set(chosen: [Format], answer: Answer) {
    var changed = copy capabilities
    for format in chosen { changed.set(format, answer) }
    on.change(changed)
  }

  <div class="chips" role="group" aria-label={label}>
    for format in formats {
      answer = capabilities.answer(format)
      <button
        type="button"
        class="plain format {answer.name} {format.medium.name}"
        aria-label="{label} {format.label}: {answer.name}"
        on.click={set([format], after(answer))}
      >
        <Icon name={mark(answer)}/>{format.label}
      </button>
    }
    if formats.size > 2 {
      <button
        type="button"
        class="link"
        aria-label="{label} all of these"
        on.click={set(formats, :yes)}
      >
        "All"
      </button>
    }
  </div>
}

// A summary, which leaves out the formats that were ruled out.
pub view Chips(formats: [Format], capabilities: Capabilities) {
  listed = formats.filter(format => capabilities.answer(format) != :no)

  <span class="chips">
    for format in listed {
      answer = capabilities.answer(format)
      <span class="format {answer.name} {format.medium.name}">
        if answer == :unknown { "{format.label}? " } else { "{format.label} " }
      </span>
    }
    if listed.is_empty() { <span class="muted">"Nothing"</span> }
  </span>
}
