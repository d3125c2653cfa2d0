// The form for a cable: what it carries, where its ends are today, and where they're pinned.
import ../room
import ../rules/formats { Connector }
import ../rules/gear { Cable, Direction, Socket }
import ../rules/setup { unsaved }
import ../views/chips { ChipButtons, ChipKey }
import ../words
import ./editing { Editor, name_problem }

pub fn add_cable(connector: Connector) {
  name = room.setup.fresh_name("{connector.label} cable")
  editing.open(:cable(Cable { id: unsaved, name, connector }))
}

pub fn copy_cable(cable: Cable) {
  name = room.setup.fresh_name(cable.name)
  spare = Cable { ..cable.without_notes(), id: unsaved, name, output_pin: none, input_pin: none }
  room.change(:put_cable(spare))
}

pub view CableEditor(cable: Cable) {
  var draft = cable

  <Editor
    noun="{cable.connector.label} cable"
    is_new={cable.id == unsaved}
    is_changed={@draft != cable}
    problem={name_problem(
      @draft.name,
      "cable",
      room.setup.cables.filter(other => other.id != cable.id).map(other => other.name),
    )}
    saving={:put_cable(@draft)}
    removing={:remove_cable(cable.id)}
  >
    <label>"Name" <input value={edit @draft.name}/></label>
    <div class="stack">
      <h3>"What it carries"</h3>
      <ChipButtons
        label="Carries"
        formats={cable.connector.formats()}
        capabilities={@draft.carries}
        on.change={@draft.carries = value}
      />
      <ChipKey/>
    </div>
    <div class="notes stack">
      <h3>"Where it’s plugged in today"</h3>
      <NoteField label="Output end today" end={:output} cable={edit @draft}/>
      <NoteField label="Input end today" end={:input} cable={edit @draft}/>
    </div>
    <div class="pins stack">
      <h3>"If it’s buried in the wall, pin either end or both"</h3>
      <PinField label="From the output" end={:output} cable={edit @draft}/>
      <PinField label="To the input" end={:input} cable={edit @draft}/>
    </div>
  </Editor>
}

view NoteField(label: Str, end: Direction, edit cable: Cable) {
  <PortField
    label={label}
    blank="Not plugged in"
    sockets={room.setup.sockets().filter(socket => room.setup.may_note(@cable, end, socket))}
    chosen={@cable.note(end)}
    on.choose={@cable.set_note(end, value)}
  />
}

view PinField(label: Str, end: Direction, edit cable: Cable) {
  <PortField
    label={label}
    blank="Not pinned"
    sockets={room.setup.pinnable(@cable, end)}
    chosen={@cable.pin(end)}
    on.choose={@cable.set_pin(end, value)}
  />
}

fn option_for(choice: Socket?) -> Text {
  choice.map(socket => "{socket.device}/{socket.port}") else "loose"
}

view PortField(label: Str, blank: Str, sockets: [Socket], chosen: Socket?, on.choose: Socket?) {
  <label>
    {label}
    <select
      value={option_for(chosen)}
      on.change={on.choose(sockets.first_where(socket => option_for(socket) == value))}
    >
      <option value={option_for(none)}>{blank}</option>
      for socket in sockets key socket {
        <option value={option_for(socket)}>{words.place(room.setup, socket)}</option>
      }
    </select>
  </label>
}
