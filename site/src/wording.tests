import ./rules/helpers { Recipe, featherweight, made_of }

fn figures_for(recipe: Recipe) -> List<Text> {
  Rosette.all.map(rosette => figure(rosette, rosette.measure(made_of(recipe))))
}

test "measures are rounded down, to two decimals or to whole percents" {
  expect figures_for(featherweight) == ["4.20", "0%", "0%", "0"]
  expect figures_for([(:hair, 41), (:lint, 32), (:fur, 28)]) == ["4.18", "0%", "0%", "0"]
  expect figures_for([(:red_wool, 60), (:crumb, 10), (:lint, 31)]) == ["2.53", "9%", "59%", "0"]
  expect figures_for([(:hair, 71), (:pink_wool, 29)]) == ["3.10", "0%", "29%", "0"]
  expect figures_for([(:hair, 2)]) == ["3.00", "0%", "0%", "0"]
}
