// Every test builds its clumps from these. motion/helpers.tests lays them on a floor.
import ./clump { Clump }
import ./fiber { Fiber, Kind }
import ./snag { Snag, Spot }

const corner = Spot { x: 0, y: 0 }

// The two fibers meet at one spot, unless they're given spots of their own.
pub fn snag_between(
  hook: Fiber,
  caught: Fiber,
  second: Size = 0,
  hook_at: Spot = corner,
  caught_at: Spot = corner,
) -> Snag {
  Snag { hook, hook_at, caught, caught_at, second }
}

// Unless it's given another snag, the host's seed hooks the guest's.
pub fn tied(take host: Clump, guest: Clump, snag: Snag? = none) -> Clump {
  holding = snag else snag_between(host.seed, guest.seed)
  if not holding.holds(host.fibers, guest.fibers) { panic("a hook of one meets the other") }
  host.absorb(guest, holding)
  host
}

// So many fibers of each kind, in order. The first needs a hook if it's to be a seed.
pub type Recipe = [(Kind, Int)]

// A clump of just these fibers, which joined the first one singly.
pub fn made_of(recipe: Recipe, first_id: Size = 0) -> Clump {
  (kind, amount) = recipe[0]
  strung_with(Clump(Fiber { id: first_id, kind }), [(kind, amount - 1)] + recipe[1..])
}

// The host's seed snags these fibers, one by one.
pub fn strung_with(take host: Clump, recipe: Recipe) -> Clump {
  for kind in recipe.flat_map(((kind, amount)) => List.filled(amount, kind)) {
    guest = Clump(Fiber { id: host.seed.id + host.size(), kind })
    host = tied(host, guest)
  }

  host
}

// Clumps of hair of these sizes join the host, one after another.
pub fn joined_by(take host: Clump, sizes: [Int]) -> Clump {
  for size in sizes {
    guest = made_of([(:hair, size)], first_id: host.seed.id + host.size())
    host = tied(host, guest)
  }

  host
}

// ## Clumps that several files use

// These just earn their ribbons, and are airy enough for Featherweight too.
pub const third_prize: List<(Kind, Int)> = [
  (:hair, 1), (:red_wool, 25), (:blue_wool, 25), (:lint, 249),
]

pub const second_prize: List<(Kind, Int)> = [
  (:hair, 1), (:red_wool, 25), (:blue_wool, 25), (:gold_wool, 25), (:green_wool, 25), (:lint, 449),
]

// This is too dense for Featherweight, so its ribbon is all that it has.
pub const only_third: List<(Kind, Int)> = [(:red_wool, 25), (:blue_wool, 25), (:hair, 250)]

// These two just earn their rosettes, and no ribbon.
pub const featherweight: List<(Kind, Int)> = [(:hair, 40), (:lint, 32), (:fur, 28)]

pub fn dynasty() -> Clump { joined_by(made_of([(:hair, 20)]), List.filled(12, 20)) }

// Only its crumb, which is fiber 33, keeps it from Featherweight.
pub fn with_a_crumb() -> Clump {
  made_of([(:hair, 1), (:lint, 32), (:crumb, 1), (:fur, 28), (:hair, 39)])
}

// Only the bunny of 60, which begins at fiber 70, keeps it from Purebred.
pub fn with_a_linty_guest() -> Clump {
  host = tied(made_of([(:red_wool, 70)]), made_of([(:hair, 1), (:lint, 59)], first_id: 70))
  strung_with(host, [(:red_wool, 10), (:lint, 20)])
}
