import shading { vec2 }
import ../motion/helpers { roll }

test "a bunny on the floor wears the rosettes that it holds now, at its edge and off its face" {
  var litter = Litter()
  number =
    roll(edit litter, [(:hair, 1), (:red_wool, 60), (:crumb, 10), (:lint, 30)], vec2(600, 300))
  expect layers(litter, Room(1.6, 0)).badges.is_empty()

  _ = litter.pick_apart(number, 1)
  (body, worn) = (litter.bodies[number], layers(litter, Room(1.6, 0)).badges)
  expect worn.map(badge => badge.rosette) == [:crumb_catcher, :purebred]
  for badge in worn {
    expect body.radius * 0.6 < (badge.at - body.at).length() - badge.radius < body.radius
  }
}
