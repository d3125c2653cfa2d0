// Which editor is open, and the dialog that they all share.
import router
import widgets/dialog
import widgets/toasts
import ../room
import ../rules/edits { Edit }
import ../rules/gear { Activity, Cable, Device }
import ../rules/names
import ../rules/setup { Setup }
import ../words

pub type Subject = activity(Activity) | cable(Cable) | device(Device)

pub var subject: Subject? = none

pub fn open(chosen: Subject) { @subject = chosen }

// `saving` is the edit that Save makes, unless there's a `problem` to show. Nothing changes until
// then.
pub view Editor(
  noun: Str,
  is_new: Bool,
  is_changed: Bool,
  problem: Text?,
  saving: Edit,
  removing: Edit,
  children: view(),
  is_wide: Bool = false,
) {
  var has_tried = false
  live title = if is_new { "New {noun}" } else { "Edit {noun}" }

  task guard_draft {
    run while is_changed

    await router.ask_before_leaving("Discard your changes?")
  }

  fn save() {
    @has_tried = true
    if problem is not none or not await may_overwrite() { return }
    room.change(saving)
    @subject = none
  }

  <dialog.Dialog
    class="editor"
    class.roomy={is_wide}
    aria-label={@title}
    on.close={dismiss(is_changed)}
  >
    <form on.submit={await save()}>
      <h2>{@title}</h2>
      children()
      <footer>
        if @has_tried and problem is some(message) { <p class="danger" role="alert">{message}</p> }
        if not is_new {
          <button type="button" class="ghost danger remove" on.click={await remove(noun, removing)}>
            "Remove"
          </button>
        }
        <button type="button" on.click={@subject = none}>"Cancel"</button>
        <button class="primary">"Save"</button>
      </footer>
    </form>
  </dialog.Dialog>
}

// Escape or a click outside may be a slip, so it asks before losing anything.
action dismiss(is_changed: Bool) {
  skip if running

  if is_changed {
    is_sure =
      await dialog.confirm("Discard your changes?", accept: "Discard", decline: "Keep editing")
    if not is_sure { return }
  }

  @subject = none
}

// A form saves its whole draft, so it asks first if its subject has changed since it was opened.
fn may_overwrite() -> Bool {
  room.catch_up()
  opened = @subject else return false
  name = opened.name_if_changed(room.setup) else return true
  question = "Lose another tab’s changes to “{name}”?"
  await dialog.confirm(question, accept: "Go ahead", decline: "Keep editing", is_destructive: true)
}

fn Subject.name_if_changed(self, setup: Setup) -> Text? {
  match self {
    :activity(was) if setup.activity(was.id) is some(now) and now != was => now.name
    :cable(was) if setup.cable(was.id) is some(now) and now != was => now.name
    :device(was) if setup.device(was.id) is some(now) and now != was => now.name
    else => none
  }
}

fn remove(noun: Str, removing: Edit) {
  if not await may_overwrite() { return }
  before = copy room.setup
  room.change(removing)
  @subject = none
  losses = if removing is :remove_device(_) { words.losses(before, room.setup) } else { none }
  also = losses.map(lost => ", with {lost}") else ""
  toasts.show("The {noun} is removed{also}. You can undo that.")
}

pub fn name_problem(name: Str, noun: Str, others: [Text]) -> Text? {
  if names.is_missing(name) { return "Give the {noun} a name." }
  if names.is_taken(name, others) { return "Another {noun} is called “{name.trim()}”." }

  none
}
