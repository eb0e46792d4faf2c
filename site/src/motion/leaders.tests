import shading { vec2 }
import ../rules/fiber { Kind }
import ../rules/helpers as clumps { featherweight, second_prize, third_prize }
import ./helpers { roll }

test "the leader is the bunny with the best ribbon, or else the largest" {
  var litter = Litter()
  _ = roll(edit litter, [(:hair, 1), (:lint, 18)], vec2(200, 300))
  expect leader(litter, :ribbons) is none

  large = roll(edit litter, [(:hair, 1), (:lint, 700)], vec2(400, 300))
  _ = roll(edit litter, [(:hair, 1), (:lint, 40)], vec2(600, 300))
  expect leader(litter, :ribbons) == large

  second = roll(edit litter, second_prize, vec2(800, 300))
  _ = roll(edit litter, third_prize + [(Kind.lint, 350)], vec2(1000, 300))
  expect leader(litter, :ribbons) == second
}

test "for a rosette, the best measure leads from 100 fibers up, and otherwise the larger" {
  var litter = Litter()
  aim = Aim.rosette(:crumb_catcher)
  _ = roll(edit litter, [(:hair, 1), (:crumb, 18)], vec2(200, 300))
  expect leader(litter, aim) is none

  _ = roll(edit litter, [(:hair, 1), (:crumb, 50)], vec2(200, 300))
  largest = roll(edit litter, [(:hair, 1), (:crumb, 50), (:lint, 48)], vec2(200, 300))
  expect leader(litter, aim) == largest

  // Each of these takes the lead. The last is ahead by less than the score would show.
  for (crumbs, fibers) in [(0, 100), (8, 100), (16, 200), (9, 112)] {
    next = roll(
      edit litter,
      [(:hair, 1), (:crumb, crumbs), (:lint, fibers - crumbs - 1)],
      vec2(200, 300),
    )
    expect leader(litter, aim) == next
  }
}

test "for ribbons, a rosette doesn't help a bunny to lead" {
  var litter = Litter()
  _ = roll(edit litter, featherweight, vec2(200, 300))
  larger = roll(edit litter, [(:hair, 101)], vec2(600, 300))
  expect leader(litter, :ribbons) == larger
}
