// A wiring, and what it's promised to deliver. The search proposes one, and only this file can
// make it a Plan, so all that the page shows has passed the check here.
import ./gear { Demand, Socket }
import ./routes { Route }
import ./setup { Setup }
import ./wiring { Link }

pub type Plan {
  pub readonly setup: Setup,
  pub readonly links: List<Link>,
  pub readonly routes: List<Route>,
}
  claim wiring.is_possible(@setup, @links)
  claim every route in @routes { route.is_asked_for(@setup) }
  claim every route in @routes { route.delivers(@setup, @links) }
  claim every route in @routes { route.converts(@setup) }
  claim every a in @routes {
    every b in @routes { a.agrees_with(b) }
  }
  claim every a in @routes {
    every b in @routes { a.has_room_for(b, @setup) }
  }

pub fn Plan.checked(
  take setup: Setup,
  take links: List<Link>,
  take proposed: List<Route>,
) -> Plan? {
  claim if result is some(plan) {
    identical(plan.setup, setup) and plan.links == links and plan.routes == proposed
  }

  if not wiring.is_possible(setup, links) { return none }
  if not proposed.all(route => route.is_asked_for(setup)) { return none }
  if not proposed.all(route => route.delivers(setup, links)) { return none }
  if not proposed.all(route => route.converts(setup)) { return none }
  if not proposed.all(a => proposed.all(b => a.agrees_with(b))) { return none }
  if not proposed.all(a => proposed.all(b => a.has_room_for(b, setup))) { return none }
  Plan { setup, links, routes: proposed }
}

// Whether the same wiring and promises would pass the check in a setup that has been changed.
pub fn Plan.holds_in(self, changed: Setup) -> Bool {
  Plan.checked(changed, @links, @routes) is not none
}

pub fn Plan.route(self, demand: Demand) -> read Route? {
  @routes.first_where(route => route.demand == demand)
}

pub fn Plan.meets(self, demand: Demand) -> Bool {
  @routes.any(route => route.demand == demand and route.is_as_wanted())
}

// The port that a device has to be set to for an activity, if the activity goes through it.
pub fn Plan.input_setting(self, activity: Int, device: Int) -> Socket? {
  for route in @routes {
    if route.demand.activity != activity { continue }
    for hop in route.hops {
      if hop.to().device == device { return hop.to() }
    }
  }

  none
}

// Whether a plan gets each demand the format that `routes` do.
pub spec fn gets_the_same(plan: Plan, routes: [Route]) -> Bool {
  every demand: Demand {
    plan.route(demand)?.format == routes.first_where(route => route.demand == demand)?.format
  }
}
