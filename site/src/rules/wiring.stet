// Which cable joins which ports.
import json { Json }
import ./gear { Cable, Socket }
import ./setup { Setup }

pub data Link is Json { key cable: Int, output: Socket, input: Socket }

pub fn Link.touches(self, socket: Socket) -> Bool { @output == socket or @input == socket }

// The link that a cable makes when both of its ends are pinned.
pub fn pinned_link(cable: Cable) -> Link? {
  Link { cable: cable.id, output: try cable.output_pin, input: try cable.input_pin }
}

fn fits(setup: Setup, link: Link) -> Bool {
  cable = setup.cable(link.cable) else return false
  setup.may_plug(cable, :output, link.output) and setup.may_plug(cable, :input, link.input)
}

fn are_apart(a: Link, b: Link) -> Bool {
  a.cable != b.cable and not a.touches(b.output) and not a.touches(b.input)
}

fn keeps_pins(links: [Link], cable: Cable) -> Bool {
  link = pinned_link(cable) else return true
  links.has(link)
}

// Whether all of these links can be plugged in at once.
pub fn is_possible(setup: Setup, links: [Link]) -> Bool {
  for later, link in links {
    if not fits(setup, link) { return false }
    for earlier in 0..later {
      if not are_apart(links[earlier], link) { return false }
    }
  }

  setup.cables.all(cable => keeps_pins(links, cable))
}
