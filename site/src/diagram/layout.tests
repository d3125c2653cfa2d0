import ../example
import ../rules/shop { Gadget }
import ../search/planner
import ../search/rewiring
import ../search/rooms { random_room, with_notes }

fn Panel.covers(self, x: F64, y: F64) -> Bool {
  F64(@corner.x + 1) < x < F64(@corner.x + box_width - 1)
    and F64(@corner.y) < y < F64(@corner.y + height_of(@device))
}

fn bezier(a: Int, b: Int, c: Int, d: Int, t: F64) -> F64 {
  u = 1.0 - t
  u * u * u * F64(a) + 3.0 * u * t * (u * F64(b) + t * F64(c)) + t * t * t * F64(d)
}

fn check_wire(layout: Layout, wire: Wire) {
  expect wire.start == layout.point_of(wire.link.output)
  expect wire.tip() == layout.point_of(wire.link.input)
  var from = wire.start
  for curve in wire.curves {
    for step in 0..=20 {
      t = F64(step) / 20.0
      x = bezier(from.x, curve.pull_from.x, curve.pull_to.x, curve.end.x, t)
      y = bezier(from.y, curve.pull_from.y, curve.pull_to.y, curve.end.y, t)
      expect 0.0 < x < F64(layout.width) and 0.0 < y < F64(layout.height)
      expect not layout.panels.any(panel => panel.covers(x, y))
    }

    from = curve.end
  }
}

fn check_layout(plan: Plan) {
  layout = arrange(plan)
  expect layout.panels.size == plan.setup.devices.size and layout.wires.size == plan.links.size
  for wire in layout.wires { check_wire(layout, wire) }
  for panel in layout.panels {
    (x, y) = (F64(panel.corner.x + 9), F64(panel.corner.y + 1))
    expect layout.panels.count(other => other.covers(x, y)) == 1
    expect panel.corner.y + height_of(panel.device) < layout.height
  }
}

test "everything is in the drawing, and no device hides a cable or another device" (seed: u32) {
  check_layout(planner.propose(random_room(seed)).plan)
}

test "the drawing hides nothing of a plan that keeps near to today's wiring" (seed: u32) {
  set_time_limit(120s)
  check_layout(rewiring.propose(with_notes(random_room(seed), seed)).plan)
}

test "the drawing hides nothing of the example with any gadget added" {
  gadget = Gadget.all[each(0..Gadget.all.size)]
  check_layout(
    planner.propose(
      shop.with_part(example.living_room(), :gadget(gadget, [:hdmi, :hdmi], false))
    ).plan
  )
}
