// HDMI wraps the sound inside the picture. So where a box sends the sound down a branch that isn't
// known to take the picture, the box has to scale that picture down or drop it, and not all can.
import ./formats { Format }
import ./gear { Demand, Socket }
import ./plan { Plan }

pub data Caution { output: Socket, picture: Format }

// Where a demand's sound relies on that, if it does.
pub fn scaling_needed(plan: Plan, demand: Demand) -> Caution? {
  sound = try plan.route(demand)
  picture = try plan.routes.first_where(route => {
    route.demand.activity == demand.activity
      and route.format.medium == :picture
      and route.hops.first() == sound.hops.first()
  })

  for hop in sound.hops {
    if hop.is_return or plan.setup.port(hop.from())?.connector != :hdmi { break }
    if not hop.carries(plan.setup, picture.format) {
      return Caution { output: hop.from(), picture: picture.format }
    }
  }

  none
}
