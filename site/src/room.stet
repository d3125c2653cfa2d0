// The owner's setup, which is saved in the browser, and the changes to it, which can be undone.
import json
import router
import storage
import extra/undo
import ./example
import ./rules/edits { Edit }
import ./rules/file_check { is_consistent }
import ./rules/setup { Setup }

var history = undo.History<Setup>.new(max_steps: 200)

// An undo mustn't erase what another tab has done since.
live store = storage.slot(
  "setup",
  example.living_room(),
  from_text: read_setup,
  on.outside_change: @history.clear(),
)

pub live setup = @store.value
pub live is_unreadable = @store.is_unreadable
pub live can_undo = @history.can_undo()
pub live can_redo = @history.can_redo()

task guard_unstored {
  run while @store.has_failed

  await router.ask_before_leaving("Your changes couldn’t be saved. Leave anyway?")
}

pub fn read_setup(text: Str) -> Setup? {
  found = try json.try_decode<Setup>(text)
  if is_consistent(found) { found } else { none }
}

// Returns whether the setup changed. A button that vanishes or shifts as the plan changes calls
// double_press.stet instead.
pub fn change(wanted: Edit) -> ignorable Bool {
  before = @store.change(saved => {
    previous = copy saved
    edits.apply(edit saved, wanted)
    previous
  })

  if before == @setup { return false }
  @history.record(before)
  true
}

// A tab that was frozen may not have heard of another's changes.
pub fn catch_up() { @store.read_again() }

pub fn undo_change() {
  catch_up()
  var current = copy @setup
  if @history.undo(edit current) { @store.set(current) }
}

pub fn redo_change() {
  catch_up()
  var current = copy @setup
  if @history.redo(edit current) { @store.set(current) }
}
