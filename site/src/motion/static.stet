// Static electricity: how charges pull on fluff, leak into the floor, and jump as sparks.
import random { Rng }
import shading { Vec2, sqrt }
import ../rules/fiber { Dye }
import ../rules/ledger { Holder }
import ./body { airiness }
import ./litter { Litter }

// A charge has to be this large to be felt from a distance.
const least_felt = 14

// Beyond about this many millimeters, the floorboards screen a charge.
const screening_distance: F32 = 210.0

// Each second, about one part in this many of every charge leaks away.
const leak_seconds = 22

// A spark jumps between opposite charges that are both this large and this close.
const sparking_charge = 260
const sparking_distance: F32 = 190.0
const spark_size = 45

// Something that has a charge, and about how far it reaches from its middle.
pub data Source { holder: Holder, at: Vec2, radius: F32, charge: Int }

pub fn Source.is_felt(self) -> Bool { @charge.abs() >= least_felt }

// `life` fades from 1.0.
pub data Spark { from: Vec2, to: Vec2, life: F32 = 1 }

// Any charge draws neutral fluff toward it, as a comb does paper. On top of that, unlike charges
// attract, and like ones repel.
pub fn pull(edit litter: Litter, sources: [Source], seconds: F32) {
  if sources.is_empty() { return }
  litter.set_velocities((body, fluff) => {
    induced = airiness(fluff.clump) * 7000 / (1 + body.radius / 25)
    own = F32(fluff.charge) / F32(fluff.clump.weight) * 45_000
    var velocity = body.velocity
    for source in sources {
      toward = source.at - body.at
      softened = toward.length_squared() + (source.radius + 25).powi(2)
      strength = F32(source.charge).abs() * induced - F32(source.charge) * own
      screening = 1 + (softened / (screening_distance * screening_distance)).powi(2)
      velocity += toward * (strength / (softened * sqrt(softened) * screening) * seconds)
    }

    velocity
  })
}

// Lets one second's worth of charge leak into the floorboards.
pub fn leak(edit litter: Litter, edit rng: Rng) {
  socks = Dye.all.map(dye => Holder.sock(dye))
  fluff = litter.ledger.floor.keys().map(number => Holder.fluff(number))
  for holder in [Holder.hand, :ferret] + socks + fluff {
    charge = litter.ledger.charge(holder)
    if charge == 0 { continue }

    // Rounding at random lets even the last unit go in the end.
    amount = (charge.abs() + rng.below(leak_seconds)) / leak_seconds
    litter.conduct(holder, :ground, if charge > 0 { amount } else { -amount })
  }
}

// Lets one spark jump, if there's a pair for it to jump between.
pub fn discharge(edit litter: Litter, sources: [Source]) -> Spark? {
  for plus in sources {
    for minus in sources {
      if plus.charge < sparking_charge or minus.charge > -sparking_charge { continue }
      if (plus.at - minus.at).length() > sparking_distance { continue }
      litter.conduct(plus.holder, minus.holder, spark_size)

      // It runs right across both, which are often on top of each other.
      across = (minus.at - plus.at).normalize_or_zero() * 0.8
      return Spark { from: plus.at - across * plus.radius, to: minus.at + across * minus.radius }
    }
  }

  none
}
