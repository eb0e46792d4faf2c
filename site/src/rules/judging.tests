import ./helpers { made_of }

fn award_for(fibers: Int, colors_in_it: Int, of_each: Int) -> Ribbon? {
  wool = Dye.all[..colors_in_it].map(dye => (dye.wool, of_each))
  best_ribbon(made_of(wool + [(Kind.lint, fibers - colors_in_it * of_each)]))
}

test "a ribbon takes both enough fibers and enough colors" {
  expect award_for(300, 2, 25) == :third
  expect award_for(299, 2, 25) is none
  expect award_for(1045, 6, 24) is none
  expect award_for(550, 4, 25) == :second
  expect award_for(1026, 5, 25) == :second
  expect award_for(549, 4, 25) == :third
  expect award_for(976, 3, 25) == :third
  expect award_for(926, 1, 25) is none
  expect award_for(850, 6, 25) == :first
  expect award_for(849, 6, 25) == :second
}
