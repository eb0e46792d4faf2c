import ./rules/helpers { joined_by, made_of }

test slider_label {
  2449, 2449 => "Picked off: 2,449 of 2,449 pieces"
  999, 1000  => "Picked off: 999 of 1,000 pieces"
  0, 1       => "Picked off: 0 of 1 piece"
}

test "the slider says how many fibers would be left, and what they'd hold" {
  bunny = joined_by(made_of([(:hair, 40), (:lint, 32), (:fur, 28)]), [1, 5])
  expect [0, 1, 2, 3, 101].map(picked => forecast(bunny.without_last(picked))) == [
    "106 fibers would be left, holding no award.",
    "101 fibers would be left, holding no award.",
    "100 fibers would be left, holding Featherweight.",
    "99 fibers would be left, holding no award.",
    "1 fiber would be left, holding no award.",
  ]
  expect forecast(made_of([(:red_wool, 975), (:blue_wool, 25)]))
    == "1,000 fibers would be left, holding Third prize and Purebred."
}
