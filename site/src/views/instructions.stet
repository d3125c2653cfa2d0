// What to take behind the furniture: the cables to plug in, and the inputs to select.
import fields
import icons { Icon }
import extra/data_table
import ../double_press
import ../planning
import ../rules/edits { Edit }
import ../rules/formats { Format }
import ../rules/gear { Activity, Socket }
import ../rules/plan { Plan }
import ../rules/wiring { Link }
import ../words
import ./parts { Section }

data Row { cable: Int, name: Text, from: Text, to: Text }
pub Row is fields.Fields

fn row_for(plan: Plan, link: Link) -> Row {
  Row {
    cable: link.cable,
    name: words.cable(plan.setup, link.cable),
    from: words.place(plan.setup, link.output),
    to: words.place(plan.setup, link.input),
  }
}

pub view WiringList(plan: Plan) {
  live columns = [
    data_table.column("name", "Cable", cell_class: "wrap"),
    data_table.column("from", "From", cell_class: "wrap"),
    data_table.column("to", "To", cell_class: "wrap"),
    data_table.column("cable", "Stays put", sortable: false),
  ]
  live rows = plan.links.map(link => row_for(plan, link))
  live table = data_table.table(@rows, row => "{row.cable}", @columns, is_paged: false)
  live spares = plan.setup.cables.filter(cable => plan.links.all(link => link.cable != cable.id))

  <Section
    title="Plug it in"
    hint="Pin a cable that’s buried in the wall, and the plan works around it."
  >
    // A button that's really disabled would lose the focus, and the key for undo with it.
    view tools() {
      <button
        class="small"
        aria-disabled={planning.is_planning}
        data-tip="Notes the plan as today’s wiring"
        on.click={double_press.change_from_shifting_button(:note_as_planned(plan), event)}
      >
        <Icon name={icons.check}/>"It’s wired like this"
      </button>
    }
    <data_table.Table
      table={@table}
      label="Wiring"
      empty="There’s nothing to plug in yet."
      class="wiring"
    >
      view cell(row, field) {
        if field == "cable" {
          <PinButton plan={plan} id={row.cable}/>
        } else {
          "{@table.cell_text(row, field)}"
        }
      }
    </data_table.Table>
    if not @spares.is_empty() {
      <p class="spares muted">"Left over: {@spares.map(cable => cable.name).join(", ")}"</p>
    }
  </Section>
}

view PinButton(plan: Plan, id: Int) {
  link = plan.links.first_where(it => it.cable == id) else return
  cable = plan.setup.cable(id) else return
  is_pinned = wiring.pinned_link(cable) is not none
  toggle: Edit = if is_pinned { :unpin(id) } else { :pin(link) }

  <button
    class="pin small"
    aria-label="Pin {cable.name}"
    aria-pressed={is_pinned}
    on.click={double_press.change_from_shifting_button(toggle, event)}
  >
    <Icon name={icons.pin}/>
    if is_pinned { "Pinned" } else if cable.is_pinned() { "Pin other end" } else { "Pin" }
  </button>
}

pub view InputSettings(plan: Plan) {
  if plan.setup.activities.is_empty() { return }

  <Section title="Set the inputs" hint="A card for the coffee table.">
    <ul class="tiles">
      for activity in plan.setup.activities { <SettingsCard plan={plan} activity={activity}/> }
    </ul>
  </Section>
}

view SettingsCard(plan: Plan, activity: Activity) {
  routes = plan.routes.filter(route => route.demand.activity == activity.id)
  sent = Format.all.filter(format => routes.any(route => route.format == format))
  source = plan.setup.device(activity.source) else return

  <li class="settings panel">
    <h3>{activity.name}</h3>
    if sent.is_empty() {
      <p class="muted">"Nothing gets through yet."</p>
    } else {
      <p>
        <span class="muted">"{source.name} "</span>
        <b>
          if source.kind.role == :screen { "Own apps in " } else { "Send " }
          {sent.map(format => format.label).join(" + ")}
        </b>
      </p>
    }
    for device in plan.setup.devices {
      setting = plan.input_setting(activity.id, device.id) else continue
      <p>
        <span class="muted">"{device.name} "</span>
        <b class="display">{input_name(plan, setting)}</b>
      </p>
    }
  </li>
}

fn input_name(plan: Plan, setting: Socket) -> Text {
  name = words.port(plan.setup, setting)
  if plan.setup.port(setting)?.direction == :output { "ARC on {name}" } else { name }
}
