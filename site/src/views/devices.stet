// The devices, each with what it and its ports are known to support.
import icons { Icon }
import widgets/menus
import ../editors/device_editor
import ../editors/editing
import ../room
import ../rules/formats { Capabilities, Format, Medium }
import ../rules/gear { Device, Kind, Port }
import ../words
import ./chips { Chips, SkillChips }
import ./parts { IconButton, Section, icon_of }

pub view Devices() {
  <Section title="Devices" hint="A format with a question mark is unknown, and is never relied on.">
    view tools() {
      <menus.Menu class="small primary" aria-label="Add device">
        view label() { <Icon name={icons.plus}/>"Device" }
        for kind in Kind.all {
          <menus.MenuItem on.click={device_editor.add_device(kind)}>
            <Icon name={icon_of(kind)}/>{kind.label}
          </menus.MenuItem>
        }
      </menus.Menu>
    }
    if room.setup.devices.is_empty() {
      <p class="panel muted">
        "Start with a screen and a player. Copy the ports from the back of each."
      </p>
    }
    <ul class="tiles">
      for device in room.setup.devices { <DeviceCard device={device}/> }
    </ul>
  </Section>
}

view DeviceCard(device: Device) {
  role = device.kind.role

  <li class="gear panel" aria-label={device.name}>
    <header>
      <Icon name={icon_of(device.kind)}/>
      <h3>{device.name}</h3>
      if device.is_out_of_reach { <span class="badge">"Out of reach"</span> }
      <IconButton
        icon={icons.pencil}
        label="Edit {device.name}"
        on.click={editing.open(:device(device))}
      />
    </header>
    if not role.playable().is_empty() {
      <Line label={words.playing(role)} formats={role.playable()} capabilities={device.plays}/>
    }
    <Line label={words.sending(role)} formats={role.sendable()} capabilities={device.sends}/>
    if role.has_skills() {
      <p><span class="muted">"{words.skills_title} "</span><SkillChips device={device}/></p>
    }
    <hr/>
    <Ports title="Inputs" ports={device.ports.filter(port => port.direction == :input)}/>
    <Ports title="Outputs" ports={device.ports.filter(port => port.direction == :output)}/>
    if device.ports.is_empty() { <span class="muted">"It has no ports yet."</span> }
  </li>
}

view Ports(title: Str, ports: [Port]) {
  if ports.is_empty() { return }

  <h4>{title}</h4>
  for port in ports {
    <Line label={port.name} formats={port.connector.formats()} capabilities={port.carries}/>
    if port.return_channel is some(channel) {
      <Line label="{port.name} ARC" formats={Medium.sound.formats()} capabilities={channel}/>
    }
  }
}

view Line(label: Str, formats: [Format], capabilities: Capabilities) {
  <p><span class="muted">"{label} "</span><Chips formats={formats} capabilities={capabilities}/></p>
}
