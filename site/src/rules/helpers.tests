import ./clump { Clump }
import ./fiber { Fiber, Kind }
import ./ledger { Ledger, Number }
import ./snag { Snag, Spot }

// A snag between the seeds of two things on the floor.
pub fn snag_between(ledger: Ledger, hook: Number, caught: Number, apart: i32 = 0) -> Snag {
  Snag {
    hook: ledger.floor[hook].clump.seed,
    hook_at: Spot { x: 10, y: 10 },
    caught: ledger.floor[caught].clump.seed,
    caught_at: Spot { x: 10 + apart, y: 10 },
    second: 0,
  }
}

// Makes a clump of one hair, and so many fibers of each other kind.
pub fn roll(edit ledger: Ledger, recipe: [(Kind, Int)]) -> Number {
  host = ledger.admit(:hair)
  for (kind, amount) in recipe {
    for _ in 0..amount {
      guest = ledger.admit(kind)
      expect ledger.join(host, guest, snag_between(ledger, host, guest))
    }
  }

  host
}

// The host's seed snags the guest's.
pub fn tied(take host: Clump, guest: Clump) -> Clump { snagged(host, guest, host.seed, guest.seed) }

// `hook` and `caught` are the fibers that meet, at this second.
pub fn snagged(
  take host: Clump,
  guest: Clump,
  hook: Fiber,
  caught: Fiber,
  second: Size = 0,
) -> Clump {
  spot = Spot { x: 0, y: 0 }
  snag = Snag { hook, hook_at: spot, caught, caught_at: spot, second }
  if not snag.holds(host.fibers, guest.fibers) { panic("a hook of one meets the other") }
  host.absorb(guest, snag)
  host
}

// A clump of just these fibers, which joined the first one singly.
pub fn made_of(recipe: [(Kind, Int)], first_id: Size = 0) -> Clump {
  kinds = recipe.flat_map(((kind, amount)) => List.filled(amount, kind))
  var clump = Clump(Fiber { id: first_id, kind: kinds[0] })
  for k in 1..kinds.size {
    clump = tied(clump, Clump(Fiber { id: first_id + k, kind: kinds[k] }))
  }

  clump
}

// Clumps of hair of these sizes join the host, one after another.
pub fn joined_by(take host: Clump, sizes: [Int]) -> Clump {
  for size in sizes {
    guest = made_of([(:hair, size)], first_id: host.seed.id + host.size())
    host = tied(host, guest)
  }

  host
}

// The host's seed snags these fibers, one by one.
pub fn strung_with(take host: Clump, recipe: [(Kind, Int)]) -> Clump {
  for kind in recipe.flat_map(((kind, amount)) => List.filled(amount, kind)) {
    guest = Clump(Fiber { id: host.seed.id + host.size(), kind })
    host = tied(host, guest)
  }

  host
}

// Only its crumb, which is fiber 33, keeps it from Featherweight.
pub fn with_a_crumb() -> Clump {
  made_of([(:hair, 1), (:lint, 32), (:crumb, 1), (:fur, 28), (:hair, 39)])
}

// Only the bunny of 60, which begins at fiber 70, keeps it from Purebred.
pub fn with_a_linty_guest() -> Clump {
  host = tied(made_of([(:red_wool, 70)]), made_of([(:hair, 1), (:lint, 59)], first_id: 70))
  strung_with(host, [(:red_wool, 10), (:lint, 20)])
}
