import ./clump { Clump }
import ./fiber { Fiber, Kind }
import ./ledger { Ledger, Number }
import ./snag { Snag, Spot }

const corner = Spot { x: 0, y: 0 }

// The two fibers meet at one spot, unless they're given spots of their own.
pub fn snag_between(
  hook: Fiber,
  caught: Fiber,
  second: Size = 0,
  hook_at: Spot = corner,
  caught_at: Spot = corner,
) -> Snag {
  Snag { hook, hook_at, caught, caught_at, second }
}

// Makes a clump of one hair, and so many fibers of each other kind.
pub fn roll(edit ledger: Ledger, recipe: [(Kind, Int)]) -> Number {
  host = ledger.admit(:hair)
  for (kind, amount) in recipe {
    for _ in 0..amount {
      guest = ledger.admit(kind)
      snag = snag_between(ledger.floor[host].clump.seed, ledger.floor[guest].clump.seed)
      expect ledger.join(host, guest, snag)
    }
  }

  host
}

// Unless it's given another snag, the host's seed hooks the guest's.
pub fn tied(take host: Clump, guest: Clump, snag: Snag? = none) -> Clump {
  holding = snag else snag_between(host.seed, guest.seed)
  if not holding.holds(host.fibers, guest.fibers) { panic("a hook of one meets the other") }
  host.absorb(guest, holding)
  host
}

// A clump of just these fibers, which joined the first one singly.
pub fn made_of(recipe: [(Kind, Int)], first_id: Size = 0) -> Clump {
  kinds = recipe.flat_map(((kind, amount)) => List.filled(amount, kind))
  var clump = Clump(Fiber { id: first_id, kind: kinds[0] })
  for k in 1..kinds.size {
    clump = tied(clump, Clump(Fiber { id: first_id + k, kind: kinds[k] }))
  }

  clump
}

// Clumps of hair of these sizes join the host, one after another.
pub fn joined_by(take host: Clump, sizes: [Int]) -> Clump {
  for size in sizes {
    guest = made_of([(:hair, size)], first_id: host.seed.id + host.size())
    host = tied(host, guest)
  }

  host
}

// The host's seed snags these fibers, one by one.
pub fn strung_with(take host: Clump, recipe: [(Kind, Int)]) -> Clump {
  for kind in recipe.flat_map(((kind, amount)) => List.filled(amount, kind)) {
    guest = Clump(Fiber { id: host.seed.id + host.size(), kind })
    host = tied(host, guest)
  }

  host
}

// Only its crumb, which is fiber 33, keeps it from Featherweight.
pub fn with_a_crumb() -> Clump {
  made_of([(:hair, 1), (:lint, 32), (:crumb, 1), (:fur, 28), (:hair, 39)])
}

// Only the bunny of 60, which begins at fiber 70, keeps it from Purebred.
pub fn with_a_linty_guest() -> Clump {
  host = tied(made_of([(:red_wool, 70)]), made_of([(:hair, 1), (:lint, 59)], first_id: 70))
  strung_with(host, [(:red_wool, 10), (:lint, 20)])
}
