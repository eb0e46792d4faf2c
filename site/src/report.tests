import ./world { plant }

fn hint_for(fibers: Size, colors: List<Dye>, ribbon: Ribbon? = none, prey: Text? = none) -> Text {
  Report {
    leader: Leader { name: "Old Drift", fibers, colors, ribbon },
    is_playing: true,
    prey,
  }.hint()
}

test "the hint says what the leader lacks, and a warning comes before anything else" {
  expect Report {}.hint().starts_with("Move the pointer")
  expect hint_for(90, []).starts_with("Move to make a draft")
  expect hint_for(200, [:red]).starts_with("The judges like color")
  expect hint_for(200, [:red, :blue]).starts_with("Tumble the bunnies")
  expect hint_for(900, Dye.all, ribbon: :first)
    == "First prize is yours: roll Old Drift out through the gap in the fringe."
  expect hint_for(900, Dye.all, ribbon: :first, prey: "Wee Dander")
    == "The ferret has its eye on Wee Dander. Poke the ferret to shoo it away."
}

test "the goal is the next ribbon up" {
  ribbons: [Ribbon?] = [none, :third, :second, :first]
  goals = ribbons.map(ribbon => Leader { name: "", fibers: 0, colors: [], ribbon }.goal())
  expect goals == [:third, :second, :first, :first]
}

test "the score has the leader's fibers and ribbon, and the colors that the judges would count" {
  var world = World(1.6)
  _ = plant(
    edit world,
    [(:pink_wool, 25), (:blue_wool, 24), (:red_wool, 40), (:lint, 220)],
    vec2(720, 400),
  )
  leader = Report.of(world).leader else panic("there's a bunny")
  expect (leader.fibers, leader.colors, leader.ribbon) == (310, [:red, :pink], :third)
}
