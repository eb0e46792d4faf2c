import ./world { plant, stage_three_bunnies }

fn hint_for(fibers: Size, colors: List<Dye>, ribbon: Ribbon? = none, prey: Text? = none) -> Text {
  Report {
    leader: Leader { name: "Old Drift", fibers, colors, ribbon },
    is_playing: true,
    prey,
  }.hint()
}

test "the hint says what the leader lacks, and a warning comes before anything else" {
  expect Report {}.hint().starts_with("Move the pointer")
  expect hint_for(90, []).starts_with("Move to make a draft")
  expect hint_for(200, [:red]).starts_with("The judges like color")
  expect hint_for(200, [:red, :blue]).starts_with("Tumble the bunnies")
  expect hint_for(900, Dye.all, ribbon: :first)
    == "First prize is yours: roll Old Drift out through the gap in the fringe."
  expect hint_for(900, Dye.all, ribbon: :first, prey: "Wee Dander")
    == "The ferret has its eye on Wee Dander. Poke the ferret to shoo it away."
}

test "the hint asks for color from 150 fibers, and offers to keep growing a third prize" {
  expect hint_for(149, []).starts_with("Move to make a draft")
  expect hint_for(150, []) == "The judges like color. Press on a sock, and rub it."
  expect hint_for(300, [:red, :blue], ribbon: :third)
    == "Third prize is yours: roll Old Drift out through the gap in the fringe, or keep growing it."
}

test "the goal is the next ribbon up" {
  ribbons: [Ribbon?] = [none, :third, :second, :first]
  goals = ribbons.map(ribbon => Leader { name: "", fibers: 0, colors: [], ribbon }.goal())
  expect goals == [:third, :second, :first, :first]
}

test "the score has the leader's fibers and ribbon, and the colors that the judges would count" {
  var world = World(1.6)
  _ = plant(
    edit world,
    [(:hair, 1), (:pink_wool, 25), (:blue_wool, 24), (:red_wool, 40), (:lint, 220)],
    vec2(720, 400),
  )
  leader = Report.of(world).leader else panic("there's a bunny")
  expect (leader.fibers, leader.colors, leader.ribbon) == (310, [:red, :pink], :third)
}

test "aiming for a rosette, the score, the tag and the hint go by its leader" {
  var world = World(1.6)
  (_, crumby, _) = stage_three_bunnies(edit world)
  expect Report.of(world).leader is some(ribboned)
    and ribboned.fibers == 600
    and ribboned.is_ready()

  world.set_aim(:rosette(:crumb_catcher))
  leader = Report.of(world).leader else panic("there's a bunny")
  expect leader.fibers == 300
    and leader.standing?.measure.hundredths() == 8
    and not leader.is_ready()
  expect tag_place(world)?.x == world.room.to_window(world.litter.bodies[crumby].at).x
  expect Report.of(world).hint() == "Roll a bunny over the crumbs that drafts leave behind."

  // A ribbon is no reason to roll out a bunny that's meant for a rosette.
  world.set_aim(:rosette(:purebred))
  expect Report.of(world).leader is some(woolly) and woolly.fibers == 600 and not woolly.is_ready()
  expect Report.of(world).hint().starts_with("Rub just one sock")
}

test "the hint says to grow a leader that's too small for its rosette, and to roll out a winner" {
  var world = World(1.6)
  world.set_aim(:rosette(:purebred))
  small = plant(edit world, [(:red_wool, 99)], vec2(720, 400))
  name = name_of(world.litter.clump(small))
  expect Report.of(world).hint().starts_with("Grow {name} to 100 fibers. Rub just one sock")

  large = plant(edit world, [(:red_wool, 100)], vec2(300, 400))
  winner = name_of(world.litter.clump(large))
  expect Report.of(world).hint()
    == "Purebred is yours: roll {winner} out through the gap in the fringe."
  expect Report.of(world).leader is some(leader) and leader.is_ready()
}
