import ./helpers { Recipe, made_of }

fn words_for(recipe: Recipe) -> Text { Awards.of(made_of(recipe)).in_words() }

test "a bunny may hold a ribbon, rosettes, both or neither" {
  expect words_for([(:red_wool, 99)]) == "no award"
  expect words_for([(:red_wool, 100)]) == "Purebred"
  expect words_for([(:red_wool, 150), (:blue_wool, 150)]) == "Third prize"
  expect words_for([(:red_wool, 25), (:blue_wool, 25), (:lint, 250)])
    == "Third prize and Featherweight"
  expect words_for([(:red_wool, 240), (:blue_wool, 30), (:crumb, 30)])
    == "Third prize, Crumb Catcher and Purebred"
}
