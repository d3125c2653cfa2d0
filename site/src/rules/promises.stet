// The brief's rules, proved of every Plan. They're written in terms of what the owner entered, and
// share nothing with the check but the lookups by id and the two ends of a hop.
import ./formats { Capabilities, Connector, Format }
import ./gear { Activity, Cable, Demand, Device, Socket }
import ./plan { Plan }
import ./routes { Hop, Route }
import ./setup { Setup }

// A blank has no entry, so it isn't ticked.
spec fn is_ticked(capabilities: Capabilities, format: Format) -> Bool {
  capabilities.stated.get(format) == true
}

spec fn port_is_ticked(setup: Setup, socket: Socket, is_return: Bool, format: Format) -> Bool {
  port = setup.port(socket) else return false
  if not is_return { return is_ticked(port.carries, format) }
  port.return_channel is some(channel) and is_ticked(channel, format)
}

spec fn hop_is_ticked(setup: Setup, hop: Hop, format: Format) -> Bool {
  sender = setup.device(hop.from().device) else return false
  cable = setup.cable(hop.link.cable) else return false
  is_ticked(sender.sends, format)
    and is_ticked(cable.carries, format)
    and port_is_ticked(setup, hop.link.output, hop.is_return, format)
    and port_is_ticked(setup, hop.link.input, hop.is_return, format)
}

spec fn is_picture(format: Format) -> Bool { format is :hd | :uhd | :uhd_hdr | :uhd_120 }

spec fn is_sound(format: Format) -> Bool { format is :stereo | :surround | :lossless | :atmos }

spec fn is_screen(device: Device) -> Bool { device.kind is :television | :projector }

spec fn is_asked_for_skills(device: Device) -> Bool { device.kind is :receiver | :soundbar | :box }

spec fn fits_through(format: Format, plug: Connector) -> Bool {
  match format {
    :stereo => plug is :hdmi | :optical | :coaxial | :rca
    :surround => plug is :hdmi | :optical | :coaxial
    :hd => plug is :hdmi | :component
    else => plug == :hdmi
  }
}

spec fn is_a_step_down(format: Format, wanted: Format) -> Bool {
  match wanted {
    :hd | :stereo => false
    :uhd => format == :hd
    :uhd_hdr => format is :hd | :uhd
    :uhd_120 => format is :hd | :uhd | :uhd_hdr
    :surround => format == :stereo
    :lossless => format is :stereo | :surround
    :atmos => format is :stereo | :surround | :lossless
  }
}

spec fn asks_for(activity: Activity, demand: Demand) -> Bool {
  is_shown = demand.format == activity.picture and activity.screens.has(demand.target)
  is_heard = demand.format == activity.sound and activity.speakers.has(demand.target)
  demand.activity == activity.id and demand.source == activity.source and (is_shown or is_heard)
}

// The page gives a verdict on each of these, so it leaves nothing out and makes nothing up.
pub proof fn the_demands_are_what_the_activities_ask_for(setup: Setup, demand: Demand) {
  claim setup.demands().has(demand) == setup.activities.any(activity => asks_for(activity, demand))
}

pub proof fn every_route_was_asked_for(plan: Plan) {
  claim every route in plan.routes {
    plan.setup.activities.any(activity => asks_for(activity, route.demand))
  }
}

pub proof fn a_fallback_is_a_humbler_format_of_the_same_medium(plan: Plan) {
  claim every route in plan.routes {
    route.format == route.demand.format or is_a_step_down(route.format, route.demand.format)
  }
}

// The page says "Works" by `meets`, and names a fallback by `route`.
pub proof fn every_promise_has_a_route(plan: Plan, demand: Demand) {
  claim plan.meets(demand)
    == plan.routes.any(route => route.demand == demand and route.format == demand.format)
  claim if plan.route(demand) is some(route) { plan.routes.has(route) and route.demand == demand }

  // The two never disagree.
  claim plan.meets(demand) == (plan.route(demand)?.format == demand.format)
}

// The claims below share these lookups with the check, so they need claims of their own.
pub proof fn a_lookup_finds_what_was_asked_for(setup: Setup, id: Int, socket: Socket) {
  claim if setup.device(id) is some(device) { device.id == id and setup.devices.has(device) }
  claim if setup.cable(id) is some(cable) { cable.id == id and setup.cables.has(cable) }
  claim if setup.port(socket) is some(port) {
    port.id == socket.port
      and setup.device(socket.device) is some(device)
      and device.ports.has(port)
  }
}

pub proof fn a_hop_runs_from_one_end_of_its_cable_to_the_other(hop: Hop) {
  claim (hop.from(), hop.to())
    == if hop.is_return {
      (hop.link.input, hop.link.output)
    } else {
      (hop.link.output, hop.link.input)
    }
}

pub proof fn a_promised_format_is_ticked_all_the_way(plan: Plan) {
  claim every route in plan.routes {
    every hop in route.hops { hop_is_ticked(plan.setup, hop, route.format) }
  }

  claim every route in plan.routes {
    plan.setup.device(route.demand.target) is some(target) and is_ticked(target.plays, route.format)
  }
}

// A port that's marked ARC has an HDMI plug like any other.
pub proof fn a_change_of_plug_was_ticked(plan: Plan) {
  claim every route in plan.routes {
    every at in 1..route.hops.size {
      plan.setup.device(route.hops[at].from().device) is some(device)
        and plan.setup.port(route.hops[at - 1].to()) is some(entry)
        and plan.setup.port(route.hops[at].from()) is some(exit)
        and (entry.connector == exit.connector
          or not is_asked_for_skills(device)
          or device.skills.get(:convert(entry.connector, exit.connector)) == true)
    }
  }
}

spec fn is_on_the_pictures_path(plan: Plan, activity: Int, hop: Hop) -> Bool {
  plan.routes.any(
    route => route.demand.activity == activity and is_picture(route.format) and route.hops.has(hop)
  )
}

spec fn sound_comes_free(plan: Plan, activity: Int, hop: Hop) -> Bool {
  sender = plan.setup.device(hop.from().device) else return false
  cable = plan.setup.cable(hop.link.cable) else return false
  is_scaled = is_asked_for_skills(sender)
    and sender.skills.get(:scale) == true
    and not is_on_the_pictures_path(plan, activity, hop)
  hop.is_return or cable.connector != :hdmi or is_screen(sender) or is_scaled
}

spec fn are_sound_and_its_picture(plan: Plan, sound: Route, picture: Route) -> Bool {
  plan.routes.has(sound)
    and plan.routes.has(picture)
    and sound.demand.activity == picture.demand.activity
    and is_sound(sound.format)
    and is_picture(picture.format)
}

pub proof fn sound_goes_only_where_the_picture_that_its_inside_can(
  plan: Plan,
  sound: Route,
  picture: Route,
  at: Int,
) {
  require are_sound_and_its_picture(plan, sound, picture) and 0 <= at < sound.hops.size
  require sound.demand.source == picture.demand.source and not picture.hops.is_empty()
  require sound.hops[0].link.cable == picture.hops[0].link.cable
  claim hop_is_ticked(plan.setup, sound.hops[at], picture.format) or any so_far in 0..=at {
    sound_comes_free(plan, sound.demand.activity, sound.hops[so_far])
  }

  the_same_first_cable_is_the_same_hop(plan, sound, picture)
  inside_so_far(plan, sound, picture, at)
}

proof fn the_same_first_cable_is_the_same_hop(plan: Plan, a: Route, b: Route) {
  require plan.routes.has(a) and plan.routes.has(b) and a.demand.source == b.demand.source
  require a.hops.size > 0 and b.hops.size > 0 and a.hops[0].link.cable == b.hops[0].link.cable
  claim a.hops[0] == b.hops[0]

  a_route_is_plugged_in_from_source_to_target(plan)
  no_cable_is_used_twice(plan)
}

// By induction along the sound's hops. The check starts afresh at each one that a picture shares.
proof fn inside_so_far(plan: Plan, sound: Route, picture: Route, at: Int) {
  require are_sound_and_its_picture(plan, sound, picture) and 0 <= at < sound.hops.size
  require sound.hops.first() == picture.hops.first()
  claim (hop_is_ticked(plan.setup, sound.hops[at], picture.format)
      and sound.carries_on(plan.setup, at + 1, picture.format))
    or any so_far in 0..=at {
      sound_comes_free(plan, sound.demand.activity, sound.hops[so_far])
    }

  hop = sound.hops[at]
  if plan.routes.first_where(
    route => route.demand.activity == sound.demand.activity
      and is_picture(route.format)
      and route.hops.has(hop)
  ) is some(sharer) {
    on_a_shared_hop(plan, sound, sharer, at)
  } else {
    inside_so_far(plan, sound, picture, at - 1)
    if sound.carries_on(plan.setup, at, picture.format) {
      on_its_own_hop(plan, sound, picture.format, at)
    }
  }
}

proof fn on_a_shared_hop(plan: Plan, sound: Route, picture: Route, at: Int) {
  require are_sound_and_its_picture(plan, sound, picture) and 0 <= at < sound.hops.size
  require picture.hops.has(sound.hops[at])
  claim hop_is_ticked(plan.setup, sound.hops[at], picture.format)
  claim sound.carries_on(plan.setup, at + 1, picture.format)

  a_promised_format_is_ticked_all_the_way(plan)
  prove sound.has_room_for(picture, plan.setup)
}

proof fn on_its_own_hop(plan: Plan, sound: Route, picture: Format, at: Int) {
  require plan.routes.has(sound) and 0 <= at < sound.hops.size
  require sound.carries_on(plan.setup, at, picture)
  require not is_on_the_pictures_path(plan, sound.demand.activity, sound.hops[at])
  claim (hop_is_ticked(plan.setup, sound.hops[at], picture)
      and sound.carries_on(plan.setup, at + 1, picture))
    or sound_comes_free(plan, sound.demand.activity, sound.hops[at])

  a_route_is_plugged_in_from_source_to_target(plan)
  every_plug_fits(plan)
  prove plan.links.has(sound.hops[at].link)
  if plan.setup.frees_sound(sound.hops[at].from()) {
    prove sound_comes_free(plan, sound.demand.activity, sound.hops[at])
  } else {
    prove sound.hops[at].carries(plan.setup, picture)
    prove hop_is_ticked(plan.setup, sound.hops[at], picture)
    prove sound.carries_on(plan.setup, at + 1, picture)
  }
}

// Nobody buys a plain splitter and gets silence. Whatever came before, if a picture and its sound
// go into a box together, the sound goes on by HDMI to a port that can't take that picture only if
// that very box scales.
pub proof fn only_a_scaler_feeds_a_port_that_is_too_poor_for_its_picture(
  plan: Plan,
  sound: Route,
  picture: Route,
  at: Int,
) {
  require are_sound_and_its_picture(plan, sound, picture) and 1 <= at < sound.hops.size
  require picture.hops.has(sound.hops[at - 1])
  claim if plan.setup.device(sound.hops[at].from().device) is some(box)
      and box.kind == :box
      and plan.setup.port(sound.hops[at].to()) is some(port)
      and port.connector == :hdmi
      and port.direction == :input {
    is_ticked(port.carries, picture.format) or box.skills.get(:scale) == true
  }

  on_a_shared_hop(plan, sound, picture, at - 1)
  a_route_is_plugged_in_from_source_to_target(plan)
  every_plug_fits(plan)
  prove plan.links.has(sound.hops[at].link)
  prove plan.setup.frees_sound(sound.hops[at].from())
    or sound.hops[at].carries(plan.setup, picture.format)
}

// The next four hold whatever was ticked. Where they speak of a cable's plug, `every_plug_fits`
// says that the ports at its ends have the same one.
pub proof fn every_plug_on_the_way_can_carry_the_format(plan: Plan) {
  claim every route in plan.routes {
    every hop in route.hops {
      plan.setup.cable(hop.link.cable) is some(cable)
        and fits_through(route.format, cable.connector)
    }
  }
}

pub proof fn only_sound_goes_backward_and_only_along_hdmi(plan: Plan) {
  claim every route in plan.routes {
    every hop in route.hops {
      if hop.from() != hop.link.output {
        is_sound(route.format)
          and plan.setup.cable(hop.link.cable) is some(cable)
          and cable.connector == :hdmi
      }
    }
  }
}

pub proof fn a_screen_passes_on_no_picture(plan: Plan) {
  claim every route in plan.routes {
    every hop in route.hops {
      plan.setup.device(hop.from().device) is some(sender)
        and not (is_screen(sender) and is_picture(route.format))
    }
  }
}

pub proof fn a_picture_ends_at_a_screen_and_a_sound_at_speakers(plan: Plan) {
  claim every route in plan.routes {
    plan.setup.device(route.demand.target) is some(target)
      and (is_screen(target) or (is_sound(route.format) and target.kind is :receiver | :soundbar))
  }
}

pub proof fn a_route_is_plugged_in_from_source_to_target(plan: Plan) {
  claim every route in plan.routes {
    every hop in route.hops { plan.links.has(hop.link) }
  }

  claim every route in plan.routes {
    every at in 1..route.hops.size {
      route.hops[at - 1].to().device == route.hops[at].from().device
    }
  }

  claim every route in plan.routes {
    if route.hops.is_empty() {
      route.demand.source == route.demand.target
    } else {
      route.hops[0].from().device == route.demand.source
        and route.hops[route.hops.size - 1].to().device == route.demand.target
    }
  }
}

// A television that was switched to an input would stop playing its own apps.
pub proof fn no_route_comes_back_to_its_source(plan: Plan) {
  claim every route in plan.routes {
    every hop in route.hops { hop.to().device != route.demand.source }
  }
}

pub proof fn no_port_takes_two_cables(plan: Plan, socket: Socket) {
  claim every i in 0..plan.links.size {
    every j in 0..i {
      (plan.links[i].input != socket and plan.links[i].output != socket)
        or (plan.links[j].input != socket and plan.links[j].output != socket)
    }
  }

  claim every link in plan.links { link.input != link.output }
}

pub proof fn no_cable_is_used_twice(plan: Plan) {
  claim every i in 0..plan.links.size {
    every j in 0..i { plan.links[i].cable != plan.links[j].cable }
  }
}

// Nobody is told to use a cable that they don't own, or to force a plug into the wrong port.
pub proof fn every_plug_fits(plan: Plan) {
  claim every link in plan.links {
    plan.setup.cable(link.cable) is some(cable)
      and plan.setup.port(link.output) is some(output)
      and plan.setup.port(link.input) is some(input)
      and output.direction == :output
      and output.connector == cable.connector
      and input.direction == :input
      and input.connector == cable.connector
  }
}

// Nobody is told to pull a cable out of the wall.
pub proof fn pinned_cables_stay_put(plan: Plan) {
  claim every link in plan.links {
    plan.setup.cable(link.cable) is some(cable)
      and (cable.output_pin is none or cable.output_pin == link.output)
      and (cable.input_pin is none or cable.input_pin == link.input)
  }

  claim every cable in plan.setup.cables {
    if cable.output_pin is some(output) and cable.input_pin is some(input) {
      plan.links.any(
        link => link.cable == cable.id and link.output == output and link.input == input
      )
    }
  }

  claim every cable in plan.setup.cables {
    every link in plan.links {
      if cable.output_pin == link.output or cable.input_pin == link.input { link.cable == cable.id }
    }
  }
}

// Nobody is told to stretch a loose cable up to the ceiling.
pub proof fn only_a_pinned_cable_gets_out_of_reach(plan: Plan) {
  claim every link in plan.links {
    plan.setup.cable(link.cable) is some(cable)
      and plan.setup.device(link.output.device) is some(from)
      and plan.setup.device(link.input.device) is some(to)
      and (not from.is_out_of_reach or cable.output_pin == link.output)
      and (not to.is_out_of_reach or cable.input_pin == link.input)
  }
}

pub proof fn a_source_sends_one_picture_and_one_sound(plan: Plan) {
  claim every a in plan.routes {
    every b in plan.routes {
      if a.demand.activity == b.demand.activity and is_picture(a.format) == is_picture(b.format) {
        a.format == b.format
      }
    }
  }
}

// Someone who follows an activity's settings gets all that it was promised, at the same time.
pub proof fn the_settings_serve_every_route(plan: Plan) {
  claim every route in plan.routes {
    every hop in route.hops {
      plan.input_setting(route.demand.activity, hop.to().device) == hop.to()
    }
  }
}

// Nobody is told to switch a device that an activity doesn't use.
pub proof fn every_setting_has_a_purpose(plan: Plan, activity: Int, device: Int) {
  claim if plan.input_setting(activity, device) is some(socket) {
    socket.device == device
      and plan.routes.any(
        route => route.demand.activity == activity and route.hops.any(hop => hop.to() == socket)
      )
  }
}

// Today's verdicts come from such a plan. All that's proved above holds of it too, with the same
// devices, and with cables that differ from the owner's only in their pins.
pub proof fn today_relies_only_on_the_cables_that_are_there(
  setup: Setup,
  today: Plan,
  route: Route,
  hop: Hop,
) {
  require identical(today.setup, setup.as_wired_today())
  require today.routes.has(route) and route.hops.has(hop)
  claim today.setup.devices == setup.devices and today.setup.activities == setup.activities
  claim any cable in setup.cables {
    cable.id == hop.link.cable
      and cable.output_note == hop.link.output
      and cable.input_note == hop.link.input
      and is_ticked(cable.carries, route.format)
  }

  a_promised_format_is_ticked_all_the_way(today)
  pinned_cables_stay_put(today)
  prove today.links.has(hop.link)
  prove hop_is_ticked(today.setup, hop, route.format)
  if today.setup.cable(hop.link.cable) is some(pinned) { stands_for_a_noted_cable(setup, pinned) }
}

proof fn stands_for_a_noted_cable(setup: Setup, pinned: Cable) {
  require setup.as_wired_today().cables.has(pinned)
  claim pinned.output_pin is not none and pinned.input_pin is not none
  claim any cable in setup.cables {
    cable.id == pinned.id
      and cable.output_note == pinned.output_pin
      and cable.input_note == pinned.input_pin
      and cable.carries == pinned.carries
  }
}
