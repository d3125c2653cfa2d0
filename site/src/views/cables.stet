// The drawer of cables.
import fields
import icons { Icon }
import extra/data_table
import widgets/menus
import ../editors/cable_editor
import ../editors/editing
import ../room
import ../rules/formats { Connector }
import ../rules/gear { Cable, Direction }
import ../words
import ./chips { Chips }
import ./parts { IconButton, Section }

data Row { id: Int, name: Text, plug: Text, pins: Text, notes: Text }
pub Row is fields.Fields

fn row_for(cable: Cable) -> Row {
  pins = Direction.all.filter_map(end => cable.pin(end)).map(pin => words.place(room.setup, pin))
  notes =
    [cable.output_note, cable.input_note].filter_map(note => words.place(room.setup, try note))
  Row {
    id: cable.id,
    name: cable.name,
    plug: cable.connector.label,
    pins: pins.join(" and "),
    notes: notes.join(" to "),
  }
}

pub view Cables() {
  live columns = [
    data_table.column("name", "Cable", cell_class: "wrap"),
    data_table.column("plug", "Plug", width: 120),
    data_table.column("carries", "Carries", width: 440, has_data: false),
    data_table.column("pins", "Pinned to", cell_class: "wrap"),
    data_table.column("notes", "Plugged in today", cell_class: "wrap"),
    data_table.actions_column("Actions", width: 96),
  ]
  live rows = room.setup.cables.map(cable => row_for(cable))
  live table = data_table.table(@rows, row => "{row.id}", @columns, is_paged: false)

  <Section title="Cables" hint="The plan uses only the cables that you own, and each of them once.">
    view tools() {
      <menus.Menu class="small" aria-label="Add cable">
        view label() { <Icon name={icons.plus}/>"Cable" }
        for connector in Connector.all {
          <menus.MenuItem on.click={cable_editor.add_cable(connector)}>
            "{connector.label} cable"
          </menus.MenuItem>
        }
      </menus.Menu>
    }
    <data_table.Table
      table={@table}
      label="Your cables"
      empty="You have no cables yet."
      class="cables"
    >
      view cell(row, field) {
        cable = room.setup.cable(row.id) else return
        match field {
          "name" | "plug" | "pins" | "notes" => "{@table.cell_text(row, field)}"
          "carries" => <Chips formats={cable.connector.formats()} capabilities={cable.carries}/>
          else => <CableButtons cable={cable}/>
        }
      }
    </data_table.Table>
  </Section>
}

view CableButtons(cable: Cable) {
  <IconButton
    icon={icons.copy_icon}
    label="Add another {cable.name}"
    on.click={cable_editor.copy_cable(cable)}
  />
  <IconButton icon={icons.pencil} label="Edit {cable.name}" on.click={editing.open(:cable(cable))}/>
}
