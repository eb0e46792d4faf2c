import shading { Vec2, vec2 }
import ../rules/clump { Clump }
import ../rules/fiber { Kind }
import ../rules/helpers { Recipe, made_of, snag_between }
import ../rules/ledger { Number }
import ./litter { Litter }

// Joins two things by their seeds, the first of which has a hook.
pub fn tie(edit litter: Litter, one: Number, other: Number, second: Size = 0) {
  litter.join(
    one,
    other,
    snag_between(litter.clump(one).seed, litter.clump(other).seed, second: second),
  )
}

// Drops a fiber, and returns its number.
pub fn drop(edit litter: Litter, kind: Kind, at: Vec2) -> Number {
  litter.drop(kind, at)
  litter.bodies.keys().max() else panic("it was just dropped")
}

// Lays a clump of just these fibers on the floor, wound into a ball.
pub fn roll(edit litter: Litter, recipe: Recipe, at: Vec2) -> Number {
  number = roll_like(edit litter, made_of(recipe), at)
  litter.wind_up(1)
  number
}

// Makes a clump with the same kinds and tree as this one. Each host snags a guest every second.
pub fn roll_like(edit litter: Litter, model: Clump, at: Vec2) -> Number {
  host = drop(edit litter, model.seed.kind, at)
  for k, arrival in model.arrivals {
    tie(edit litter, host, roll_like(edit litter, arrival.clump, at + vec2(3, 0)), second: k + 1)
  }

  host
}

// A floor with this many crumbs on it.
pub fn littered(crumbs: Int) -> Litter {
  var litter = Litter()
  for _ in 0..crumbs { litter.drop(:crumb, vec2(30, 30)) }
  litter
}
