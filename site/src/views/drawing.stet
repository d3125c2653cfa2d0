// The wiring, drawn as the backs of the devices with cables between them.
import icons { Icon }
import extra/zoomable { Zoomable }
import widgets/tabs
import ../diagram/layout { Panel, Wire, box_width, title_height }
import ../diagram/spotlight { Spotlight }
import ../editors/editing
import ../room
import ../rules/formats { Connector }
import ../rules/gear { Device, Port }
import ../rules/plan { Plan }
import ../words
import ./parts { icon_of }

pub view Drawing(plan: Plan) {
  var chosen: Int? = none

  // The activity that was chosen may have been removed since.
  live choices: List<Int?> = [none] + plan.setup.activities.map(activity => some(activity.id))
  live shown = if @choices.has(@chosen) { @chosen } else { none }

  <section class="drawing panel" aria-label="Wiring diagram">
    <tabs.Tabs
      id="trace"
      class="screen-only"
      aria-label="Activity to trace"
      items={@choices}
      selected={@shown}
      on.select={@chosen = value}
    >
      view label(choice) {
        if choice is some(id) { {words.activity(plan.setup, id)} } else { "All cables" }
      }
    </tabs.Tabs>
    <tabs.Panel id="trace" class="stage">
      <Zoomable label="Devices and cables">
        <Scene plan={plan} light={Spotlight(plan, @shown)}/>
      </Zoomable>
      <Legend plan={plan} is_tracing={@shown is not none}/>
    </tabs.Panel>
  </section>
}

view Scene(plan: Plan, light: Spotlight) {
  live arranged = layout.arrange(plan)

  <svg
    class="scene"
    viewBox="0 0 {@arranged.width} {@arranged.height}"
    style.max-width="{@arranged.width * 6 / 5}px"
    role="img"
    aria-label="The wiring, which is also listed below"
  >
    for wire in @arranged.wires key wire.link.cable {
      <Lead wire={wire} plan={plan} light={light}/>
    }
    for wire in @arranged.wires key wire.link.cable { <Tag wire={wire} plan={plan} light={light}/> }
    for panel in @arranged.panels key panel.device.id {
      <BackPanel panel={panel} plan={plan} light={light}/>
    }
  </svg>
}

view Lead(wire: Wire, plan: Plan, light: Spotlight) {
  cable = plan.setup.cable(wire.link.cable) else return

  <g
    class="lead {cable.connector.name}"
    class.dim={light.dims(:cable(cable.id))}
    class.blamed={light.blames(:cable(cable.id))}
    data-cable={cable.id}
  >
    <path class="casing" d={wire.path()}/>
    <path class="core" d={wire.path()}/>
    <rect class="plug" x={wire.start.x} y={wire.start.y - 3} width="15" height="6" rx="2"/>
    <rect class="plug" x={wire.tip().x - 15} y={wire.tip().y - 3} width="15" height="6" rx="2"/>
    for flow in light.flows(wire.link) {
      <path class="signal {flow.medium.name}" class.backward={flow.is_return} d={wire.path()}/>
    }
  </g>
}

view Tag(wire: Wire, plan: Plan, light: Spotlight) {
  cable = plan.setup.cable(wire.link.cable) else return

  <g
    class="tag"
    class.dim={light.dims(:cable(cable.id))}
    transform="translate({wire.label_point().x} {wire.label_point().y - 6})"
  >
    if cable.is_pinned() {
      <svg y="-9" width="11" height="11" viewBox="0 0 24 24"><Icon name={icons.pin}/></svg>
    }
    <text x={if cable.is_pinned() { 13 } else { 0 }}>
      {words.shortened(cable.name, 18)}
    </text>
  </g>
}

// The click is only a shortcut. A keyboard gets to the same form from the list of devices.
view BackPanel(panel: Panel, plan: Plan, light: Spotlight) {
  device = panel.device

  <g
    class="device"
    role="presentation"
    class.dim={light.dims(:device(device.id))}
    class.blamed={light.blames(:device(device.id))}
    transform="translate({panel.corner.x} {panel.corner.y})"
    on.click={if room.setup.device(device.id) is some(latest) { editing.open(:device(latest)) }}
  >
    <rect class="case" width={box_width} height={layout.height_of(device)} rx="8"/>
    <line x1="10" x2={box_width - 10} y1={title_height - 4} y2={title_height - 4}/>
    <svg class="badge-icon" x="12" y="8" width="17" height="17" viewBox="0 0 24 24">
      <Icon name={icon_of(device.kind)}/>
    </svg>
    <text class="name" x="36" y="21">{words.shortened(device.name, 18)}</text>
    for port in device.ports {
      <Jack device={device} port={port} plan={plan} light={light}/>
    }
  </g>
}

view Jack(device: Device, port: Port, plan: Plan, light: Spotlight) {
  socket = device.socket(port)
  offset = layout.offset_of(device, port)
  has_both_sides = device.ports.any(other => other.direction != port.direction)

  <g
    class="jack {port.connector.name}"
    data-socket="{socket.device}/{socket.port}"
    class.plugged={plan.links.any(link => link.touches(socket))}
    class.dim={light.dims(:port(socket))}
    class.blamed={light.blames(:port(socket))}
    transform="translate({offset.x} {offset.y})"
  >
    <circle class="halo" r="12"/>
    <path d={outline(port.connector)}/>
    <text
      x={if port.direction == :input { 15 } else { -15 }}
      class.outgoing={port.direction == :output}
    >
      {words.shortened(port.name, if has_both_sides { 12 } else { 24 })}
    </text>
  </g>
}

// Each port is drawn in the shape of its plug.
table outline(connector: Connector) -> Literal {
  :hdmi    => "M-9,-4h18v5l-3,3h-12l-3,-3z"
  :optical => "M-5,5v-7l3,-3h4l3,3v7z"
  else     => "M-5,0a5,5 0 1 0 10,0a5,5 0 1 0 -10,0z"
}

view Legend(plan: Plan, is_tracing: Bool) {
  ports = plan.setup.devices.flat_map(device => device.ports)

  <ul class="legend bare muted">
    if is_tracing {
      <li class="picture">"Picture"</li>
      <li class="sound">"Sound"</li>
    } else {
      for connector in Connector.all {
        if ports.any(port => port.connector == connector) {
          <li class={connector.name}>{connector.label}</li>
        }
      }
    }
    <li class="ring">"Bottleneck"</li>
  </ul>
}
