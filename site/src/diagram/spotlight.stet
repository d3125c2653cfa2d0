// What the drawing picks out, for one activity or for all of them.
import ../rules/formats { Medium }
import ../rules/gear { Socket }
import ../rules/plan { Plan }
import ../rules/routes { Route }
import ../rules/wiring { Link }
import ../search/bottleneck { Obstacle }

pub type Spot = device(Int) | port(Socket) | cable(Int)
pub data Flow { key medium: Medium, is_return: Bool }
pub type Spotlight { activity: Int?, routes: List<Route>, cast: List<Int>, blamed: List<Spot> }

pub fn Spotlight.new(plan: Plan, activity: Int?) -> Spotlight {
  demands = plan.setup.demands().filter(demand => activity is none or activity == demand.activity)
  unmet = demands.filter(demand => not plan.meets(demand))
  Spotlight {
    activity,
    routes: plan.routes.filter(route => activity == route.demand.activity),
    cast: demands.map(demand => demand.source) + demands.map(demand => demand.target),
    blamed: unmet.flat_map(demand => bottleneck.find(plan, demand).flat_map(spots_of)),
  }
}

fn spots_of(obstacle: Obstacle) -> List<Spot> {
  match obstacle {
    :unknown(:support(carrier, _)) | :lacking(:support(carrier, _)) => match carrier {
      :sender(id) | :destination(id) => [:device(id)]
      :port(socket) | :return_channel(socket) => [:port(socket)]
      :cable(id) => [:cable(id)]
    }
    :unknown(:skill(id, _)) | :lacking(:skill(id, _)) => [:device(id)]
    :taken(socket, _) | :needed_twice(socket, _, _) | :on_other_input(socket) => [:port(socket)]
    :pinned_apart(a, b) => [:port(a), :port(b)]
    :out_of_reach(id) => [:device(id)]
    :no_cable(_, _, _, _) | :no_path => []
  }
}

pub fn Spotlight.blames(self, spot: Spot) -> Bool { @blamed.has(spot) }

// Whether the chosen activity has nothing to do with a spot.
pub fn Spotlight.dims(self, spot: Spot) -> Bool {
  if @activity is none or @blames(spot) { return false }
  hops = @routes.flat_map(route => route.hops)
  match spot {
    :device(id) => not @cast.has(id) and not hops.any(hop => hop.to().device == id)
    :port(socket) => not hops.any(hop => hop.link.touches(socket))
    :cable(id) => not hops.any(hop => hop.link.cable == id)
  }
}

pub fn Spotlight.flows(self, link: Link) -> List<Flow> {
  Medium.all.filter_map(medium => {
    hops = @routes.filter(route => route.format.medium == medium).flat_map(route => route.hops)
    Flow { medium, is_return: try hops.first_where(hop => hop.link == link)?.is_return }
  })
}
