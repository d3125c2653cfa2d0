// The form for a device: what it can do itself, and what each of its ports carries.
import icons { Icon }
import widgets/menus
import ../room
import ../rules/formats { Capabilities, Connector, Medium }
import ../rules/gear { Device, Direction, Kind, Port, Role }
import ../rules/names { numbered }
import ../rules/setup { first_unused, unsaved }
import ../views/chips { ChipButtons, ChipKey, SkillButtons }
import ../views/parts { IconButton }
import ../words
import ./editing { Editor, name_problem }

// A new device starts with every capability unknown.
pub fn add_device(kind: Kind) {
  editing.open(:device(Device { id: unsaved, name: room.setup.fresh_name(kind.label), kind }))
}

fn problem_with(device: Device) -> Text? {
  names = device.ports.map(port => port.name)
  for index, name in names {
    if name_problem(name, "port", names[..index]) is some(problem) { return problem }
  }

  others = room.setup.devices.filter(other => other.id != device.id)
  name_problem(device.name, "device", others.map(other => other.name))
}

pub view DeviceEditor(device: Device) {
  var draft = device

  // A new port doesn't reuse the id of one that was just removed, or it would inherit its pin.
  fn add_port(port: Port) {
    id = first_unused((device.ports + @draft.ports).map(other => other.id))
    name = numbered(port.name, @draft.ports.map(other => other.name))
    @draft.ports.push(Port { ..port, id, name })
    Window.focus("port-{id}")
  }

  role = device.kind.role

  <Editor
    noun="device"
    is_wide
    is_new={device.id == unsaved}
    is_changed={@draft != device}
    problem={problem_with(@draft)}
    saving={:put_device(@draft)}
    removing={:remove_device(device.id)}
  >
    <label>"Name" <input value={edit @draft.name}/></label>
    <ChipKey/>
    if not role.playable().is_empty() {
      <div class="ability">
        <h3>{words.playing(role)}</h3>
        <ChipButtons
          label={words.playing(role)}
          formats={role.playable()}
          capabilities={@draft.plays}
          on.change={@draft.plays = value}
        />
      </div>
    }
    <div class="ability">
      <h3>{words.sending(role)}</h3>
      <ChipButtons
        label={words.sending(role)}
        formats={role.sendable()}
        capabilities={@draft.sends}
        on.change={@draft.sends = value}
      />
    </div>
    <label>
      <input type="checkbox" checked={edit @draft.is_out_of_reach}/>
      "It’s out of reach, so only a pinned cable gets there"
    </label>
    <div class="ability" tabindex="-1">
      <h3>"Ports"</h3>
      for index, port in @draft.ports {
        <PortFields
          port={edit @draft.ports[index]}
          role={role}
          on.copy={add_port(port)}
          on.remove={@draft.ports.retain(other => other.id != port.id)}
        />
      }
      <div class="row">
        if role != :player { <AddPort direction={:input} on.add={add_port(value)}/> }
        <AddPort direction={:output} on.add={add_port(value)}/>
      </div>
    </div>
    // This comes after the ports, since they decide which conversions there are.
    if role.has_skills() {
      <div class="ability">
        <h3>{words.skills_title}</h3>
        <SkillButtons device={edit @draft}/>
      </div>
    }
  </Editor>
}

view AddPort(direction: Direction, on.add: Port) {
  <menus.Menu class="small" aria-label="Add {direction.name}">
    view label() { <Icon name={icons.plus}/>"Add {direction.name}" }
    for connector in Connector.all {
      name = "{connector.label} {if direction == :input { "in" } else { "out" }}"
      <menus.MenuItem on.click={on.add(Port { id: unsaved, name, connector, direction })}>
        {name}
      </menus.MenuItem>
    }
  </menus.Menu>
}

view PortFields(edit port: Port, role: Role, on.copy, on.remove) {
  // A file may have marked a port that the form wouldn't offer to.
  var was_marked_arc = @port.return_channel is not none

  <div class="port panel">
    <header>
      <input id="port-{@port.id}" aria-label="Port name" value={edit @port.name}/>
      <span class="muted">"{@port.connector.label} {@port.direction.name}"</span>
      <IconButton icon={icons.copy_icon} label="Add another {@port.name}" on.click={on.copy()}/>
      <IconButton icon={icons.trash_2} label="Remove {@port.name}" on.click={on.remove()}/>
    </header>
    <ChipButtons
      label={@port.name}
      formats={@port.connector.formats()}
      capabilities={@port.carries}
      on.change={@port.carries = value}
    />
    if (@port.connector == :hdmi and role != :player) or @was_marked_arc {
      <ReturnChannel name={@port.name} channel={edit @port.return_channel}/>
    }
  </div>
}

view ReturnChannel(name: Str, edit channel: Capabilities?) {
  <div class="row">
    <label>
      <input
        type="checkbox"
        aria-label="{name} is marked ARC or eARC"
        checked={@channel is not none}
        on.change={@channel = if checked { Capabilities {} } else { none }}
      />
      "Marked ARC or eARC"
    </label>
    if @channel is some(returned) {
      <ChipButtons
        label="{name} ARC"
        formats={Medium.sound.formats()}
        capabilities={returned}
        on.change={@channel = value}
      />
    }
  </div>
}
