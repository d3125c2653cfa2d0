// How the page names things and explains obstacles.
import ./rules/formats { Connector, Format, Skill }
import ./rules/gear { Demand, Role, Socket }
import ./rules/setup { Ability, Carrier, Setup }
import ./rules/shop { Part }
import ./rules/steps { Step }
import ./search/bottleneck { Obstacle }

// A name can be asked for just after its thing is removed, while the next plan is on its way.
const removed = "(removed)"

pub fn device(setup: Setup, id: Int) -> Text { setup.device(id)?.name else removed }

pub fn port(setup: Setup, at: Socket) -> Text { setup.port(at)?.name else removed }

pub fn cable(setup: Setup, id: Int) -> Text { setup.cable(id)?.name else removed }

pub fn activity(setup: Setup, id: Int) -> Text { setup.activity(id)?.name else removed }

pub fn socket(setup: Setup, at: Socket) -> Text { "{device(setup, at.device)}’s {port(setup, at)}" }

pub fn place(setup: Setup, at: Socket) -> Text { "{device(setup, at.device)} · {port(setup, at)}" }

pub fn demand(setup: Setup, wanted: Demand) -> Text {
  "{wanted.format.label} on {device(setup, wanted.target)}"
}

pub fn sending(role: Role) -> Text {
  if role == :player { "Sends out" } else { "Passes on" }
}

pub fn playing(role: Role) -> Text {
  if role == :screen { "Shows and plays" } else { "Plays" }
}

pub fn skill(named: Skill) -> Text {
  match named {
    :scale => "Can scale the picture down or drop it"
    :convert(from, to) => "{from.label} to {to.label}"
  }
}

pub const skills_title = "Scales and converts"

fn subject(setup: Setup, carrier: Carrier) -> Text {
  match carrier {
    :sender(id) | :destination(id) => device(setup, id)
    :port(at) => socket(setup, at)
    :return_channel(at) => "{socket(setup, at)} (ARC)"
    :cable(id) => cable(setup, id)
  }
}

table verb(carrier: Carrier, medium: formats.Medium) -> Str {
  :sender(_)      | _        => "send out"
  :destination(_) | :picture => "show"
  :destination(_) | :sound   => "play"
  _               | _        => "carry"
}

// For example, "Television can send out 5.1".
pub fn ability(setup: Setup, asked: Ability, is_able: Bool) -> Text {
  can = if is_able { "can" } else { "can’t" }
  match asked {
    :support(carrier, format) =>
      "{subject(setup, carrier)} {can} {verb(carrier, format.medium)} {format.label}"
    :skill(id, :scale) => "{device(setup, id)} {can} scale the picture down or drop it"
    :skill(id, :convert(from, to)) => "{device(setup, id)} {can} convert {from.label} to {to.label}"
  }
}

// Why a sound's bottleneck speaks of a picture, if it does.
fn reason(asked: Ability, wanted: Format) -> Text {
  is_about_picture =
    asked is :skill(_, :scale) or (asked is :support(_, format) and format != wanted)
  if is_about_picture { " This sound is inside that picture." } else { "" }
}

pub fn obstacle(setup: Setup, found: Obstacle, wanted: Demand) -> Text {
  format = wanted.format
  match found {
    :unknown(blank) => "It’s unknown whether {ability(setup, blank, true)}.{reason(blank, format)}"
    :lacking(lack) => "{ability(setup, lack, false)}.{reason(lack, format)}"
    :no_cable(connector, from, to, picture) => {
      load = picture.map(it => "{format.label} inside a {it.label} picture") else format.label
      "No spare {connector.label} cable can carry {load} between {device(setup, from)} and {device(setup, to)}."
    }
    :taken(at, peer) => {
      is_pinned = setup.cables.any(it => it.is_pinned_to(at) and it.is_pinned_to(peer))
      holder = if is_pinned { "pinned cable" } else { "cable" }
      "{socket(setup, at)} is taken by the {holder} to {device(setup, peer.device)}."
    }
    :needed_twice(at, from, to) => "{socket(setup, at)} can’t take both a cable from {device(setup, from)} and one to {device(setup, to)}."
    :pinned_apart(a, b) =>
      "{socket(setup, a)} and {socket(setup, b)} are pinned to different cables."
    :on_other_input(at) =>
      "{device(setup, at.device)} has to stay on {port(setup, at)} for this activity."
    :out_of_reach(id) => "{device(setup, id)} is out of reach of loose cables."
    :no_path => "No ports that could carry {format.label} lead from {device(setup, wanted.source)} to {device(setup, wanted.target)}."
  }
}

pub fn question(setup: Setup, blank: Ability) -> Text {
  "It’s unknown whether {ability(setup, blank, true)}. If so, this would work."
}

// The activities that went with a device, and the demands that went from those that stay, if any.
pub fn losses(before: Setup, after: Setup) -> Text? {
  var gone = 0, dropped = 0, names = List<Text>(), said = List<Text>()
  for was in before.activities {
    now = after.activity(was.id) else {
      gone += 1
      continue
    }

    count = was.demands().count(wanted => not now.demands().has(wanted))
    dropped += count
    if count > 0 { names.push(now.name) }
  }

  if gone > 0 {
    said.push("{gone.with_noun("activity", "activities")} that needed it")
  }

  if dropped > 0 {
    said.push("{dropped.with_noun("demand", "demands")} from {listed(names)}")
  }

  if said.is_empty() { none } else { said.join(", and ") }
}

fn listed(names: [Text]) -> Text {
  last = names.size - 1
  if last == 0 { names[0] } else { "{names[..last].join(", ")} and {names[last]}" }
}

pub fn changes(count: Int) -> Text { count.with_noun("change", "changes") }

pub fn step(setup: Setup, taken: Step) -> Text {
  name = setup.cables[taken.cable].name
  match (taken.from, taken.to) {
    (some(from), some(to)) => "Move {name} from {place(setup, from)} to {place(setup, to)}"
    (none, some(to)) => "Plug {name} into {place(setup, to)}"
    (some(from), none) => "Unplug {name} from {place(setup, from)}"
    (none, none) => panic("a step moves an end")
  }
}

pub fn part(setup: Setup, bought: Part) -> Text {
  match bought {
    :cable(connector) => "{connector.label} cable"
    :long_cable(_, [from, to]) => "Long cable from {socket(setup, from)} to {socket(setup, to)}"
    :long_cable(_, pins) => "Long cable to {socket(setup, pins[0])}"
    :gadget(gadget, _, _) => gadget.label
  }
}

pub fn part_detail(bought: Part) -> Text {
  rating = "Rated for {bought.formats().map(format => format.label).join(", ")}."
  match bought {
    :cable(_) | :long_cable(_, _) => rating
    :gadget(gadget, leads, _) if leads.is_empty() =>
      "{gadget.detail}. {rating} Your own cables will do."
    :gadget(gadget, leads, _) =>
      "{gadget.detail}. {rating} Get it with {count_cables(leads)} to match."
  }
}

fn count_cables(leads: [Connector]) -> Text {
  Connector.all
    .filter(kind => leads.has(kind))
    .map(
      kind => leads
        .count(lead => lead == kind)
        .with_noun("{kind.label} cable", "{kind.label} cables")
    )
    .join(" and ")
}

// Cuts a name down to fit in the drawing.
pub fn shortened(name: Str, most: Int) -> Text {
  if name.char_count() <= most { return name }
  var kept = ""
  for char in name.chars {
    if kept.char_count() < most - 1 { kept.push_char(char) }
  }

  "{kept}…"
}

expect shortened("Télévision", 10) == "Télévision" and shortened("Télévision", 5) == "Télé…"
