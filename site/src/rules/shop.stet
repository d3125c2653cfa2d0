// The parts that could be bought, and what buying one adds to a setup.
import ./formats { Capabilities, Connector, Format, only }
import ./gear { Cable, Device, Port, Socket }
import ./setup { Setup }

pub table Gadget | label: Str          | detail: Str {
  splitter       | "HDMI splitter"     | "One input, copied to two outputs"
  switch         | "HDMI switch"       | "Three inputs and one output"
  extractor      | "Audio extractor"   | "Passes HDMI through, and copies the sound to optical, coaxial and RCA"
  optical_switch | "Optical switch"    | "Three optical inputs and one output"
  twin_switch    | "Two-output switch" | "Four HDMI inputs, with the chosen one copied to two outputs"
}

// The connectors of a gadget's inputs, and of its outputs.
fn Gadget.connectors(self) -> (List<Connector>, List<Connector>) {
  match self {
    :splitter => ([:hdmi], [:hdmi, :hdmi])
    :switch => ([:hdmi, :hdmi, :hdmi], [:hdmi])
    :extractor => ([:hdmi], [:hdmi, :optical, :coaxial, :rca])
    :optical_switch => ([:optical, :optical, :optical], [:optical])
    :twin_switch => ([:hdmi, :hdmi, :hdmi, :hdmi], [:hdmi, :hdmi])
  }
}

// A new part is the best of its kind, and the page says to buy it so.
fn best(connector: Connector) -> Capabilities { only(connector.formats()) }

pub fn Gadget.ports(self) -> List<Port> {
  (inputs, outputs) = @connectors()
  var ports = List<Port>()
  for at, connector in inputs {
    ports.push(Port.input(ports.size, port_name(inputs, at, "in"), connector, best(connector)))
  }

  for at, connector in outputs {
    ports.push(Port.output(ports.size, port_name(outputs, at, "out"), connector, best(connector)))
  }

  ports
}

fn port_name(side: [Connector], at: Int, word: Str) -> Text {
  name = "{side[at].label} {word}"
  if side.count(other => other == side[at]) == 1 { name } else { "{name} {at + 1}" }
}

pub type Part =
  | cable(Connector)
  // A cable that's run to a port which loose cables can't reach, or from one such port to another.
  | long_cable(Connector, pins: List<Socket>)
  // `leads` are the new cables that it takes to plug the gadget in.
  | gadget(Gadget, leads: List<Connector>, must_scale: Bool)

// The formats that a part has to be rated for.
pub fn Part.formats(self) -> List<Format> {
  match self {
    :cable(connector) | :long_cable(connector, _) => connector.formats()
    :gadget(gadget, _, _) => gadget.ports()[0].connector.formats()
  }
}

// What's new goes at the ends of the lists.
pub fn with_part(take setup: Setup, part: Part) -> Setup {
  var grown = setup
  match part {
    :cable(connector) => grown.cables.push(new_cable(grown, connector))
    :long_cable(connector, pins) => {
      var cable = new_cable(grown, connector)
      for socket in pins {
        // Another tab may have pinned a cable to the port since this part was suggested.
        is_free = not grown.cables.any(other => other.is_pinned_to(socket))
        if is_free and grown.port(socket) is some(port) { cable.set_pin(port.direction, socket) }
      }

      grown.cables.push(cable)
    }
    :gadget(gadget, leads, must_scale) => {
      grown.devices.push(new_device(grown, gadget, must_scale))
      for connector in leads { grown.cables.push(new_cable(grown, connector)) }
    }
  }

  grown
}

fn new_cable(setup: Setup, connector: Connector) -> Cable {
  name = setup.fresh_name("New {connector.label} cable")
  Cable { id: setup.fresh_id(), name, connector, carries: best(connector) }
}

fn new_device(setup: Setup, gadget: Gadget, must_scale: Bool) -> Device {
  ports = gadget.ports()
  name = setup.fresh_name(gadget.label)
  var box = Device {
    id: setup.fresh_id(),
    name,
    kind: :box,
    sends: best(ports[0].connector),
    ports,
  }

  if must_scale { box.set_skill(:scale, :yes) }

  // A gadget's detail names the plugs that it converts to.
  for skill in box.possible_skills() {
    if skill is :convert(_, _) { box.set_skill(skill, :yes) }
  }

  box
}
