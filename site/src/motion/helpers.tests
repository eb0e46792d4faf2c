import shading { Vec2, vec2 }
import ../rules/clump { Clump }
import ../rules/fiber { Kind }
import ../rules/helpers { snag_between }
import ../rules/ledger { Number }
import ./litter { Litter }

// With the hair that a clump is rolled around, these just earn their ribbons.
pub const third_prize: [(Kind, Int); _] = [(:red_wool, 25), (:blue_wool, 25), (:lint, 249)]

pub const second_prize: [(Kind, Int); _] = [
  (:red_wool, 25), (:blue_wool, 25), (:gold_wool, 25), (:green_wool, 25), (:lint, 449),
]

// This is too dense for Featherweight, so its ribbon is all that it has.
pub const only_third: [(Kind, Int); _] = [(:red_wool, 25), (:blue_wool, 25), (:hair, 249)]

// This just earns a rosette, and no ribbon.
pub const featherweight: [(Kind, Int); _] = [(:hair, 39), (:lint, 32), (:fur, 28)]

// Joins two things by their seeds, the first of which has a hook.
pub fn tie(edit litter: Litter, one: Number, other: Number, second: Size = 0) {
  litter.join(
    one,
    other,
    snag_between(litter.clump(one).seed, litter.clump(other).seed, second: second),
  )
}

// Drops a fiber, and returns its number.
pub fn drop(edit litter: Litter, kind: Kind, at: Vec2) -> Number {
  litter.drop(kind, at)
  litter.bodies.keys().max() else panic("it was just dropped")
}

// Makes a clump of one hair, and so many fibers of each other kind.
pub fn roll(edit litter: Litter, recipe: [(Kind, Int)], at: Vec2) -> Number {
  host = drop(edit litter, :hair, at)
  for (kind, amount) in recipe {
    for _ in 0..amount {
      guest = drop(edit litter, kind, at + vec2(3, 0))
      tie(edit litter, host, guest)
    }
  }

  litter.wind_up(1)
  host
}

// Makes a clump with the same kinds and tree as this one. Each host snags a guest every second.
pub fn roll_like(edit litter: Litter, model: Clump, at: Vec2) -> Number {
  host = drop(edit litter, model.seed.kind, at)
  for k, arrival in model.arrivals {
    tie(edit litter, host, roll_like(edit litter, arrival.clump, at + vec2(3, 0)), second: k + 1)
  }

  host
}

// A floor with this many crumbs on it.
pub fn littered(crumbs: Int) -> Litter {
  var litter = Litter()
  for _ in 0..crumbs { litter.drop(:crumb, vec2(30, 30)) }
  litter
}
