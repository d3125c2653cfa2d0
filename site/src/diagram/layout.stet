// Places a plan's devices and cables in a drawing. Signals flow from the players on the left to the
// screens on the right. A cable that skips a column gets a lane through it, and one that runs
// backward goes underneath everything, so no cable is ever hidden behind a device.
import ../rules/gear { Device, Port, Socket }
import ../rules/plan { Plan }
import ../rules/wiring { Link }
import ./columns

pub const box_width = 176
pub const title_height = 36
const row_height = 22
const column_gap = 124
const item_gap = 16
const lane_height = 6
const margin = 20

// How far a cable that runs backward swings out from its ports.
const swing = 64

pub data Point { x: Int, y: Int }
pub data Panel { device: Device, corner: Point }

// A cubic Bézier curve, which starts where the one before it ends.
pub data Curve { pull_from: Point, pull_to: Point, end: Point }
pub data Wire { link: Link, start: Point, curves: List<Curve> = [] }
pub data Layout { width: Int, height: Int, panels: List<Panel> = [], wires: List<Wire> = [] }

pub fn height_of(device: Device) -> Int {
  inputs = device.ports.count(port => port.direction == :input)
  title_height + max(inputs, device.ports.size - inputs) * row_height + 6
}

// Where a port is, from its device's top left corner.
pub fn offset_of(device: Device, port: Port) -> Point {
  side = device.ports.filter(other => other.direction == port.direction)
  row = side.find(port) else panic("the port is this device's")
  Point {
    x: if port.direction == :input { 0 } else { box_width },
    y: title_height + row * row_height + row_height / 2,
  }
}

pub fn Wire.tip(self) -> Point { @curves.last()?.end else @start }

// A cable that runs backward is labeled on its way underneath.
pub fn Wire.label_point(self) -> Point {
  (if @tip().x > @start.x { @start } else { @curves[1].end }).shifted(16)
}

pub fn Wire.path(self) -> Text {
  curves = @curves.map(it => "C{it.pull_from.text()} {it.pull_to.text()} {it.end.text()}")
  "M{@start.text()} {curves.join(" ")}"
}

fn Point.text(self) -> Text { "{@x},{@y}" }

fn Point.shifted(self, across: Int) -> Point { Point { x: @x + across, y: @y } }

fn Wire.run_to(edit self, end: Point) {
  half = (end.x - @tip().x) / 2
  @curves.push(Curve { pull_from: @tip().shifted(half), pull_to: end.shifted(-half), end })
}

fn Wire.turn_to(edit self, end: Point, across: Int) {
  @curves.push(Curve { pull_from: @tip().shifted(across), pull_to: end.shifted(across), end })
}

// What takes up room in a column.
type Item = device(Device) | lane(Link)

fn Item.height(self) -> Int {
  if self is :device(device) { height_of(device) } else { lane_height }
}

fn stacked_height(items: [Item]) -> Int { items.sum(item => item.height() + item_gap) - item_gap }

pub fn arrange(plan: Plan) -> Layout {
  stacks = stack_items(plan)
  var layout = Layout {
    width: stacks.size * (box_width + column_gap) - column_gap + 2 * margin,
    height: (stacks.map(stack => stacked_height(stack)).max() else 0) + 2 * margin,
  }

  for column, stack in stacks {
    layout.place_column(plan, stack, margin + column * (box_width + column_gap))
  }

  layout.finish_wires()
  layout
}

fn stack_items(plan: Plan) -> List<List<Item>> {
  placed = columns.assign(plan)
  var stacks = placed.map(devices => devices.map(device => Item.device(device)))
  for link in plan.links {
    for column in columns.of(placed, link.output.device) + 1
        ..columns.of(placed, link.input.device) {
      stacks[column].push(:lane(link))
    }
  }

  stacks
}

// Each item goes level with the cables that feed it, as far as the others leave room.
fn Layout.place_column(edit self, plan: Plan, stack: [Item], x: Int) {
  items = stack.sorted_by(item => @level_top(item).map(top => top + item.height() / 2) else @height)
  var free_from = margin
  for index, item in items {
    lowest = @height - margin - stacked_height(items[index..])
    corner = Point { x, y: (@level_top(item) else free_from).clamp(free_from, lowest) }
    match item {
      :device(device) => @place_device(plan, device, corner)
      :lane(link) => @place_lane(link, corner)
    }

    free_from = corner.y + item.height() + item_gap
  }
}

fn Layout.level_top(self, item: Item) -> Int? {
  tops = @wires.filter_map(wire => match item {
    :lane(link) if wire.link == link => wire.tip().y
    :device(device) if wire.link.input.device == device.id =>
      wire.tip().y - socket_offset(device, wire.link.input).y
    else => none
  })

  if tops.is_empty() { none } else { tops.sum() / tops.size }
}

fn Layout.place_device(edit self, plan: Plan, device: Device, corner: Point) {
  @panels.push(Panel { device, corner })
  for link in plan.links {
    if link.output.device == device.id { @wires.push(Wire { link, start: @point_of(link.output) }) }
  }
}

fn Layout.place_lane(edit self, link: Link, start: Point) {
  if edit @wires.first_where(wire => wire.link == link) is some(wire) {
    wire.run_to(start)
    wire.run_to(start.shifted(box_width))
  }
}

fn Layout.finish_wires(edit self) {
  for index in 0..@wires.size {
    start = @wires[index].start
    end = @point_of(@wires[index].link.input)
    if end.x > start.x {
      @wires[index].run_to(end)
      continue
    }

    @wires[index].turn_to(Point { x: start.x, y: @height }, swing)
    @wires[index].run_to(Point { x: end.x, y: @height })
    @wires[index].turn_to(end, -swing)
    @height += item_gap
    @width = max(@width, start.x + swing)
  }
}

fn socket_offset(device: Device, socket: Socket) -> Point {
  port = device.ports.first_where(it => it.id == socket.port) else panic("a plan's plugs all fit")
  offset_of(device, port)
}

fn Layout.point_of(self, socket: Socket) -> Point {
  panel = @panels.first_where(it => it.device.id == socket.device) else panic("it has been placed")
  offset = socket_offset(panel.device, socket)
  Point { x: panel.corner.x + offset.x, y: panel.corner.y + offset.y }
}
