// Sorts a plan's devices into columns, so that most cables run from left to right.
import ../rules/gear { Device }
import ../rules/plan { Plan }

// The players' column and the screens' are always there, even if they're empty.
pub fn assign(plan: Plan) -> List<List<Device>> {
  devices = plan.setup.devices
  var columns: List<List<Device>> = [devices.filter(device => device.kind.role == :player)]
  var waiting = devices.filter(device => device.kind.role is :amplifier | :relay)
  while not waiting.is_empty() {
    var ready = waiting.filter(device => not waiting.any(other => feeds(plan, other, device)))

    // Devices that feed each other in a ring have to start somewhere.
    if ready.is_empty() { ready.push(waiting[0]) }
    waiting.retain(device => not ready.has(device))
    columns.push(ready)
  }

  columns.push(devices.filter(device => device.kind.role == :screen))
  columns
}

pub fn of(columns: [List<Device>], id: Int) -> Int {
  columns.find_where(column => column.any(device => device.id == id))
    else panic("each has a column")
}

fn feeds(plan: Plan, from: Device, to: Device) -> Bool {
  plan.links.any(link => link.output.device == from.id and link.input.device == to.id)
}
