// The way that a signal takes from a source to a screen or a speaker.
import json { Json }
import ./formats { Format }
import ./gear { Demand, Socket }
import ./setup { Carrier, Setup }
import ./wiring { Link }

// A signal's trip along one cable. On a return channel it goes from the input to the output.
pub data Hop is Json { link: Link, is_return: Bool = false }

pub fn Hop.from(self) -> Socket {
  if @is_return { @link.input } else { @link.output }
}

pub fn Hop.to(self) -> Socket {
  if @is_return { @link.output } else { @link.input }
}

pub fn port_carrier(socket: Socket, is_return: Bool) -> Carrier {
  if is_return { :return_channel(socket) } else { :port(socket) }
}

// `format` is the one that's delivered, which is humbler than the demand's in a fallback.
pub data Route is Json { demand: Demand, format: Format, hops: List<Hop> }

// What a demand gets, whichever way that goes.
pub fn Route.promise(self) -> (Demand, Format) { (@demand, @format) }

pub fn Route.is_as_wanted(self) -> Bool { @format == @demand.format }

// Whether the route is for one of a setup's demands, and brings its format or a humbler one.
pub fn Route.is_asked_for(self, setup: Setup) -> Bool {
  setup.demands().has(@demand) and (@is_as_wanted() or @format.is_humbler_than(@demand.format))
}

pub fn Hop.carries(self, setup: Setup, format: Format) -> Bool {
  setup.answer(:sender(@from().device), format) == :yes
    and setup.answer(port_carrier(@from(), @is_return), format) == :yes
    and setup.answer(:cable(@link.cable), format) == :yes
    and setup.answer(port_carrier(@to(), @is_return), format) == :yes
}

// The device that the signal is in once it has made `count` hops.
pub fn Route.device_after(self, count: Int) -> Int {
  require 0 <= count <= @hops.size

  if count == 0 { @demand.source } else { @hops[count - 1].to().device }
}

// Whether the route is unbroken, never comes back to its source, is plugged in, and is supported
// all the way.
pub fn Route.delivers(self, setup: Setup, links: [Link]) -> Bool {
  for at, hop in @hops {
    if hop.from().device != @device_after(at) { return false }
    if hop.to().device == @demand.source { return false }
    if not links.has(hop.link) or not hop.carries(setup, @format) { return false }
  }

  @device_after(@hops.size) == @demand.target
    and setup.answer(:destination(@demand.target), @format) == :yes
}

// Whether each device on the way is known to make the change of plug that's asked of it.
pub fn Route.converts(self, setup: Setup) -> Bool {
  for at in 1..@hops.size {
    entry = setup.port(@hops[at - 1].to()) else return false
    if not setup.may_leave(entry.connector, @hops[at].from()) { return false }
  }

  true
}

// Sound is inside its activity's picture on any hop that they share. This is whether the hops after
// that can carry the picture too, up to where the sound comes free.
pub fn Route.has_room_for(self, other: Route, setup: Setup) -> Bool {
  is_its_picture = @demand.activity == other.demand.activity and other.format.medium == :picture
  if @format.medium != :sound or not is_its_picture { return true }
  for shared, hop in @hops {
    if other.hops.has(hop) and not @carries_on(setup, shared + 1, other.format) { return false }
  }

  true
}

pub fn Route.carries_on(self, setup: Setup, start: Int, picture: Format) -> Bool {
  require 0 <= start <= @hops.size

  for at in start..@hops.size {
    if setup.frees_sound(@hops[at].from()) { return true }
    if not @hops[at].carries(setup, picture) { return false }
  }

  true
}

// Whether two routes can both be promised. Those of one activity play at the same time, so their
// source sends one picture and one sound, and each device stays on one input.
pub fn Route.agrees_with(self, other: Route) -> Bool {
  if @demand.activity != other.demand.activity { return true }
  if @format.medium == other.format.medium and @format != other.format { return false }
  @hops.all(a => other.hops.all(b => a.to().device != b.to().device or a.to() == b.to()))
}
