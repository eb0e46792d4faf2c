import ./helpers { featherweight, joined_by, made_of, tied }

fn held_by(clump: Clump) -> List<Rosette> {
  Rosette.all.filter(rosette => rosette.is_held_by(clump))
}

test "an airiness of just 4.2 holds Featherweight, and one more hair loses it" {
  bunny = made_of(featherweight)
  expect Rosette.featherweight.measure(bunny) == Measure { amount: 756, per: 180 }
  expect held_by(bunny) == [:featherweight] and held_by(joined_by(bunny, [1])) == []
}

test "a bunny can hold Crumb Catcher and Purebred together, and lose both to one lint" {
  expect held_by(made_of([(:red_wool, 60), (:crumb, 10), (:lint, 30)]))
    == [:crumb_catcher, :purebred]
  expect held_by(made_of([(:red_wool, 60), (:crumb, 10), (:lint, 31)])) == []
}

test "Purebred takes 100 fibers, and goes by one wool and by nothing else" {
  for dye in Dye.all {
    expect held_by(made_of([(dye.wool, 100)])) == [:purebred]
    expect held_by(made_of([(dye.wool, 99)])) == []
  }

  expect held_by(made_of([(:red_wool, 50), (:blue_wool, 50)])) == []
  expect held_by(made_of([(:hair, 100)])) == []
}

test "Dynasty counts the bunnies that joined directly, and neither tufts nor their own guests" {
  eleven = joined_by(made_of([(:hair, 20)]), List.filled(11, 20))
  expect held_by(joined_by(eleven, [20])) == [:dynasty]

  ten = joined_by(made_of([(:hair, 20)]), List.filled(10, 20))
  pair = joined_by(made_of([(:hair, 20)], first_id: 1000), [20])
  for bunny in [joined_by(eleven, [19]), tied(ten, pair)] {
    expect Rosette.dynasty.measure(bunny) == Measure { amount: 11, per: 1 }
    expect held_by(bunny) == []
  }
}
