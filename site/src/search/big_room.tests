// A room that's far bigger than the brief's, and short of cables, which is hardest on the search.
import ../example
import ../rules/edits
import ../rules/gear { Activity, Device }
import ../rules/setup { Setup, unsaved }
import ../rules/shop { Gadget }
import ./planner

// Ten players, ten activities and one of each gadget.
pub fn big_room(new_cables: Int) -> Setup {
  var setup = example.living_room()
  for index, activity in example.living_room().activities {
    player = copy setup.devices[index]
    source = setup.fresh_id()
    setup.devices.push(Device { ..player, id: source, name: setup.fresh_name(player.name) })
    name = setup.fresh_name(activity.name)
    edits.apply(edit setup, :put_activity(Activity { ..activity, id: unsaved, name, source }))
  }

  for gadget in Gadget.all { setup = shop.with_part(setup, :gadget(gadget, [], false)) }
  for _ in 0..new_cables { setup = shop.with_part(setup, :cable(:hdmi)) }
  setup
}

test "with enough cables, a big room lacks only a phono input for its second turntable" {
  setup = big_room(10)
  plan = planner.propose(setup).plan
  expect setup.demands().size == 20
  expect setup.demands().filter(demand => not plan.meets(demand)) == setup.activities[9].demands()
}
