// The form for a cable: what it carries, and where its ends are pinned.
import ../room
import ../rules/edits { unsaved }
import ../rules/formats { Connector }
import ../rules/gear { Cable, Direction, Socket }
import ../views/chips { ChipButtons, ChipKey }
import ../words
import ./editing { Editor, name_problem }

pub fn add_cable(connector: Connector) {
  name = room.setup.fresh_name("{connector.label} cable")
  editing.open(:cable(Cable { id: unsaved, name, connector }))
}

pub fn copy_cable(cable: Cable) {
  name = room.setup.fresh_name(cable.name)
  room.change(:put_cable(Cable { ..cable, id: unsaved, name, output_pin: none, input_pin: none }))
}

pub view CableEditor(cable: Cable) {
  var draft = cable

  <Editor
    noun="{cable.connector.label} cable"
    is_new={cable.id == unsaved}
    is_changed={@draft != cable}
    problem={name_problem(
      @draft.name,
      "cable",
      room.setup.cables.filter(other => other.id != cable.id).map(other => other.name),
    )}
    saving={:put_cable(@draft)}
    removing={:remove_cable(cable.id)}
  >
    <label>"Name" <input value={edit @draft.name}/></label>
    <div class="stack">
      <h3>"What it carries"</h3>
      <ChipButtons
        label="Carries"
        formats={cable.connector.formats()}
        capabilities={@draft.carries}
        on.change={@draft.carries = value}
      />
      <ChipKey/>
    </div>
    <div class="stack">
      <h3>"If it’s buried in the wall, pin either end or both"</h3>
      <PinField label="From the output" end={:output} cable={edit @draft}/>
      <PinField label="To the input" end={:input} cable={edit @draft}/>
    </div>
  </Editor>
}

fn option_for(pin: Socket?) -> Text {
  pin.map(socket => "{socket.device}/{socket.port}") else "loose"
}

view PinField(label: Str, end: Direction, edit cable: Cable) {
  live sockets = room.setup.pinnable(@cable, end)

  fn choose(option: Str) {
    chosen = copy @sockets.first_where(socket => option_for(socket) == option)
    @cable.set_pin(end, chosen)
  }

  <label>
    {label}
    <select value={option_for(@cable.pin(end))} on.change={choose(value)}>
      <option value={option_for(none)}>"Not pinned"</option>
      for socket in @sockets key socket {
        <option value={option_for(socket)}>{words.place(room.setup, socket)}</option>
      }
    </select>
  </label>
}
