import ../rules/bench { at, split_room, two_players }
import ../rules/formats { Format, only }
import ../rules/gear { Socket }
import ./network { bit }

// One cable does 1080p and 4K, and the other does all but 4K.
fn unlike_cables() -> Setup {
  var setup = two_players()
  setup.cables[0].carries = only([:hd, :uhd])
  setup.cables[1].carries.set(:uhd, :no)
  setup
}

fn Patch.send(edit self, player: Int, to: Socket, format: Format) -> MoveRecord? {
  network = Network(unlike_cables())
  index =
    network.exits[player].first_where(exit => network.jacks[network.moves[exit].input].socket == to)
  wish = Wish { activity: player, source: player, target: 2, format: bit(format) }
  @advance(network, index else panic("no such move"), wish)
}

test "a link gives up its cable to one that has no other choice" {
  setup = unlike_cables()
  var patch = Patch(setup, Network(setup))
  expect patch.send(0, at(2, 0), :hd) is not none
  expect patch.links(setup, Network(setup)).map(link => link.cable) == [0]
  expect patch.send(1, at(2, 1), :uhd) is not none
  expect patch.links(setup, Network(setup)).map(link => link.cable) == [1, 0]
}

test "a move that's refused or taken back leaves its ports and cable free" {
  setup = unlike_cables()
  var patch = Patch(setup, Network(setup))
  record = patch.send(0, at(2, 0), :uhd) else panic("refused")
  expect patch.send(1, at(2, 0), :hd) is none
  expect patch.send(1, at(2, 1), :uhd) is none
  patch.retreat(Network(setup), record)
  expect patch.links(setup, Network(setup)).is_empty()
  expect patch.send(1, at(2, 0), :uhd) is not none
}

test "a picture goes on with sound that was wired first, and is taken back from all of that way" {
  setup = split_room()
  network = Network(setup)
  [trunk, branch] = [(at(0, 0), at(3, 0)), (at(3, 2), at(2, 0))].map(((from, to)) => {
    network.moves.find_where(
      move => network.jacks[move.from()].socket == from and network.jacks[move.to()].socket == to
    ) else panic("no such move")
  }) else panic("not two")

  sound = Wish { activity: 0, source: 0, target: 2, format: bit(:lossless) }
  var patch = Patch(setup, network)
  for move in [trunk, branch] { expect patch.advance(network, move, sound) is not none }
  before = copy patch
  expect patch.advance(network, trunk, Wish { ..sound, target: 1, format: bit(:uhd) }) is none
  expect patch == before

  record = patch.advance(network, trunk, Wish { ..sound, target: 1, format: bit(:hd) })
    else panic("refused")
  expect patch.plugged[network.moves[branch].output]?.needs == bit(:lossless) | bit(:hd)
  patch.retreat(network, record)
  expect patch == before
}
