// Random setups, small enough to try every wiring of, and tight enough that demands clash.
import random
import ../rules/bench
import ../rules/formats { Capabilities, Connector, Format }
import ../rules/gear { Activity, Cable, Device, Direction, Kind }
import ../rules/setup { Setup }

type Dice { rng: random.Rng }

pub fn random_room(seed: u32) -> Setup {
  var dice = Dice { rng: random.new(seed) }, setup = Setup.empty()
  for id, kind in [Kind.console, :tuner, :television, :receiver] {
    setup.devices.push(dice.device(id, kind))
  }

  setup.cables = bench.cables(dice.connectors(3, 4))
  for index in 0..setup.cables.size {
    setup.cables[index].carries = dice.capabilities()
    setup.cables[index].output_pin = dice.pin(setup, setup.cables[index], :output)
    setup.cables[index].input_pin = dice.pin(setup, setup.cables[index], :input)
  }

  for edit device in setup.devices { device.is_out_of_reach = dice.one_in(20) }
  for id in 0..3 { setup.activities.push(dice.activity(id)) }

  // With these reversed, an id that's mistaken for a position gives a wrong answer.
  setup.devices.reverse()
  setup.cables.reverse()
  setup.activities.reverse()
  setup
}

fn Dice.one_in(edit self, count: Int) -> Bool { @rng.below(count) == 0 }

fn Dice.connectors(edit self, least: Int, most: Int) -> List<Connector> {
  var connectors = List<Connector>()
  for _ in 0..(least + @rng.below(most - least + 1)) {
    connectors.push(if @one_in(6) { :optical } else { :hdmi })
  }

  connectors
}

fn Dice.capabilities(edit self) -> Capabilities {
  var capabilities = bench.everything()
  for format in Format.all {
    if @one_in(10) {
      capabilities.set(format, if @one_in(2) { :no } else { :unknown })
    }
  }

  capabilities
}

fn Dice.device(edit self, id: Int, kind: Kind) -> Device {
  inputs = if kind.role == :player { List<Connector>() } else { @connectors(1, 2) }
  outputs = @connectors(1, if kind is :console | :receiver { 2 } else { 1 })
  var device = bench.device(id, kind, inputs, outputs)
  (device.sends, device.plays) = (@capabilities(), @capabilities())
  for edit port in device.ports {
    port.carries = @capabilities()
    if kind.role != :player and @one_in(2) { port.return_channel = @capabilities() }
  }

  device
}

fn Dice.pin(edit self, setup: Setup, cable: Cable, end: Direction) -> gear.Socket? {
  if not @one_in(4) { return none }
  device = setup.devices[@rng.below(setup.devices.size)]
  socket = device.socket(device.ports[@rng.below(device.ports.size)])
  if setup.may_plug(cable, end, socket) { socket } else { none }
}

fn Dice.activity(edit self, id: Int) -> Activity {
  Activity {
    id,
    name: "Show {id}",
    source: @rng.below(3),
    picture: if @one_in(2) { :hd } else { :uhd },
    screens: if @one_in(5) { [] } else { [2] },
    sound: if @one_in(2) { :stereo } else { :surround },
    speakers: if @one_in(4) { [2, 3] } else { [3] },
  }
}
