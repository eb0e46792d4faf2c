import ./helpers { roll }
import ./ledger { Ledger }

fn award_for(lint: Int, colors_in_it: Int, of_each: Int) -> Ribbon? {
  var ledger = Ledger()
  wool = Dye.all[..colors_in_it].map(dye => (dye.wool, of_each))
  number = roll(edit ledger, wool + [(Kind.lint, lint)])
  best_ribbon(ledger.floor[number].clump)
}

test "a ribbon takes both enough fibers and enough colors" {
  expect award_for(249, 2, 25) == :third
  expect award_for(248, 2, 25) is none
  expect award_for(900, 6, 24) is none
  expect award_for(449, 4, 25) == :second
  expect award_for(900, 5, 25) == :second
  expect award_for(448, 4, 25) == :third
  expect award_for(900, 3, 25) == :third
  expect award_for(900, 1, 25) is none
  expect award_for(699, 6, 25) == :first
  expect award_for(698, 6, 25) == :second
}
