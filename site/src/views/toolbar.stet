// Undo and redo, and the menu of things to do with a whole setup.
import browser
import icons { Icon }
import json
import uploads
import widgets/menus
import widgets/shortcuts
import widgets/toasts
import ../example
import ../room
import ../rules/setup { Setup }
import ./parts { IconButton }

type Command = undo | redo

const commands = [
  shortcuts.Command { id: Command.undo, label: "Undo", keys: "mod+z" },
  shortcuts.Command { id: Command.redo, label: "Redo", keys: "mod+shift+z" },
]

var listener = shortcuts.Listener()

pub fn press(key: KeyEvent) {
  match @listener.press(key, commands) else return {
    :undo => room.undo_change()
    :redo => room.redo_change()
  }
}

fn start_from(setup: Setup, notice: Str) {
  room.change(:replace_all(setup))
  toasts.show("{notice} Undo brings back what you had.")
}

action open_file(file: File) {
  queue if running

  if await Files.read_text(file) is some(text) and room.read_setup(text) is some(setup) {
    start_from(setup, "Opened.")
  } else {
    toasts.show("That file isn’t a setup from this page.", kind: :error)
  }
}

fn save_file() {
  Files.download(File([json.encode(room.setup)], "home-theater.json"))
}

pub view Toolbar() {
  <div class="toolbar screen-only">
    <IconButton
      icon={icons.undo_2}
      label="Undo"
      disabled={not room.can_undo}
      on.click={room.undo_change()}
    />
    <IconButton
      icon={icons.redo_2}
      label="Redo"
      disabled={not room.can_redo}
      on.click={room.redo_change()}
    />
    <IconButton icon={icons.printer} label="Print" on.click={Window.print()}/>
    <IconButton icon={icons.download} label="Save to a file" on.click={save_file()}/>
    <uploads.FileButton
      class="ghost icon small"
      aria-label="Open a file"
      data-tip="Open a file"
      accept=".json"
      multiple={false}
      on.files={for file in value { open_file(file) }}
    >
      <Icon name={icons.folder_open}/>
    </uploads.FileButton>
    <menus.Menu class="small">
      view label() { "Start over" }
      <menus.MenuItem on.click={start_from(Setup.empty(), "The room is empty.")}>
        "With an empty room"
      </menus.MenuItem>
      <menus.MenuItem on.click={start_from(example.living_room(), "This is the example.")}>
        "With the example"
      </menus.MenuItem>
    </menus.Menu>
  </div>
}
