import shading { vec2 }
import ../rules/fiber { Kind }
import ../rules/helpers as clumps { Recipe, featherweight, only_third, third_prize }
import ./air { Air }
import ./helpers { roll }

const space = Room(1.6, 0)

// Whether a clump that's thrown at the fringe, this far from the middle of the gap, gets out.
fn gets_out(recipe: Recipe, aside: F32, picked: Int = 0, is_steered: Bool = true) -> Bool {
  var litter = Litter()
  number = roll(edit litter, recipe, vec2(720 + aside, 150))
  _ = litter.pick_apart(number, picked)
  steered = litter.bodies.keys().filter(other => is_steered or other != number)
  for _ in 0..30 {
    litter.set_velocities((_, _) => vec2(0, -900))
    litter.step(
      space,
      Air(space.size),
      1.0 / 60.0,
      (other, body) => is_open_to(other, body, space, steered),
    )
    roll_out(edit litter, space, steered)
    expect litter.bodies.all((_, body) => body.at.y >= 0)
  }

  not litter.bodies.has(number)
}

test "the gap opens for a prize, but the fringe doesn't, and nor does it for what was once a prize" {
  expect gets_out(third_prize, -150) and gets_out(third_prize, 150)
  expect not gets_out(third_prize, -190) and not gets_out(third_prize, 190)
  expect not gets_out(third_prize, 0, is_steered: false)
  expect gets_out(only_third, 0) and not gets_out(only_third, 0, picked: 1)
}

test "a rosette alone opens the gap, until one more hair loses it, and again once that's picked off" {
  outgrown = featherweight + [(Kind.hair, 1)]
  expect gets_out(featherweight, 0) and not gets_out(outgrown, 0)
  expect gets_out(outgrown, 0, picked: 1) and gets_out(third_prize, 0, picked: 1)
}
