import ./fiber { Kind }
import ./ledger { Ledger, Number }
import ./snag { Snag, Spot }

// A snag between the seeds of two things on the floor.
pub fn snag_between(ledger: Ledger, hook: Number, caught: Number, apart: i32 = 0) -> Snag {
  Snag {
    hook: ledger.floor[hook].clump.seed,
    hook_at: Spot { x: 10, y: 10 },
    caught: ledger.floor[caught].clump.seed,
    caught_at: Spot { x: 10 + apart, y: 10 },
    second: 0,
  }
}

// Makes a clump of one hair, and so many fibers of each other kind.
pub fn roll(edit ledger: Ledger, recipe: [(Kind, Int)]) -> Number {
  host = ledger.admit(:hair)
  for (kind, amount) in recipe {
    for _ in 0..amount {
      guest = ledger.admit(kind)
      expect ledger.join(host, guest, snag_between(ledger, host, guest))
    }
  }

  host
}
