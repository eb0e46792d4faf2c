// Which bunny is doing best at what the viewer is aiming for.
import ../rules/awards { Aim }
import ../rules/ledger { Number }
import ../rules/rosettes { Rosette, leads_in_turn }
import ./litter { Litter }

pub fn leader(litter: Litter, aim: Aim) -> Number? {
  if aim is :rosette(rosette) { for_rosette(litter, rosette) } else { for_ribbons(litter) }
}

// The bunny with the best ribbon, or else the largest.
fn for_ribbons(litter: Litter) -> Number? {
  litter.bunnies().max_by(
    number => (litter.bodies[number].awards.ribbon?.fibers else 0, litter.clump(number).size())
  )
}

fn for_rosette(litter: Litter, rosette: Rosette) -> Number? {
  claim every number in litter.bunnies() {
    result is some(best)
      and litter.ledger.floor.has(best)
      and rosette.may_lead(litter.clump(best), litter.clump(number))
  }

  bunnies = litter.bunnies()
  var best = try bunnies.first()
  for k, number in bunnies {
    invariant litter.ledger.floor.has(best)
    invariant every j in 0..k {
      rosette.may_lead(litter.clump(best), litter.clump(bunnies[j]))
    }

    if not rosette.prefers(litter.clump(number), litter.clump(best)) { continue }
    prove every j in 0..k {
      rosette.may_lead(litter.clump(number), litter.clump(bunnies[j]))
    } by {
      leads_in_turn(rosette, litter.clump(number), litter.clump(best), litter.clump(bunnies[j]))
    }

    best = number
  }

  best
}
