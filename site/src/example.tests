import ./search/bottleneck
import ./search/planner

test "the example is short of one picture and one sound, for different reasons" {
  plan = planner.propose(living_room()).plan
  [film, game] =
    living_room().demands().filter(demand => not plan.meets(demand)) else panic("not two")
  expect (film.source, film.target) == (blu_ray, television)
  expect bottleneck.find(plan, film).all(obstacle => obstacle is :taken(_, _))
  expect plan.route(game)?.format == :stereo
  expect bottleneck.find(plan, game) == [:unknown(:support(:sender(television), :surround))]
}
