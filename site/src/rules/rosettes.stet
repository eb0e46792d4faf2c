// The show's four rosettes. Each goes by one measure of a bunny, which is kept in whole numbers, so
// that no rounding can win or lose one.
import ./clump { Clump }
import ./fiber { Dye, Kind }
import ./judging { count }

// The fraction `amount` over `per`.
pub data Measure { amount: Int, per: Int }

pub fn Measure.is_at_least(self, other: Measure) -> Bool {
  @amount * other.per >= other.amount * @per
}

pub fn Measure.hundredths(self) -> Int { @amount * 100 / @per }

pub table Rosette | label: Str      | standard: Measure {
  featherweight   | "Featherweight" | Measure { amount: 42, per: 10 }
  crumb_catcher   | "Crumb Catcher" | Measure { amount: 10, per: 100 }
  purebred        | "Purebred"      | Measure { amount: 60, per: 100 }
  dynasty         | "Dynasty"       | Measure { amount: 12, per: 1 }
}

pub const fibers_for_a_rosette = 100

pub fn Rosette.measure(self, clump: Clump) -> Measure {
  claim result.per > 0

  match self {
    :featherweight => Measure { amount: clump.bulk, per: clump.weight }
    :crumb_catcher => Measure { amount: count(clump, :crumb), per: clump.size() }
    :purebred => Measure { amount: commonest_wool(clump), per: clump.size() }
    :dynasty => Measure {
      amount: clump.arrivals.count(arrival => arrival.clump.is_bunny()),
      per: 1,
    }
  }
}

// How many fibers it has of the wool that it has most of.
fn commonest_wool(clump: Clump) -> Int {
  var most = 0
  for dye in Dye.all { most = max(most, count(clump, dye.wool)) }
  most
}

pub fn Rosette.is_held_by(self, clump: Clump) -> Bool {
  claim result == meets_the_standard(clump, self)

  clump.size() >= fibers_for_a_rosette and @measure(clump).is_at_least(@standard)
}

// Whether one bunny leads another for this rosette. Measures only count if both are large enough.
pub fn Rosette.prefers(self, one: Clump, other: Clump) -> Bool {
  claim if result { @may_lead(one, other) } else { @may_lead(other, one) }

  is_larger = one.size() > other.size()
  if min(one.size(), other.size()) < fibers_for_a_rosette { return is_larger }
  (own, rival) = (@measure(one), @measure(other))
  if is_larger { own.is_at_least(rival) } else { not rival.is_at_least(own) }
}

// The rule for a leader, as README.md words it.
pub spec fn Rosette.may_lead(self, leader: Clump, other: Clump) -> Bool {
  (own, rival) = (@measure(leader), @measure(other))
  margin = own.amount * rival.per - rival.amount * own.per
  if other.size() < 100 { return leader.size() >= other.size() }
  leader.size() >= 100 and (margin > 0 or (margin == 0 and leader.size() >= other.size()))
}

pub proof fn leads_in_turn(rosette: Rosette, first: Clump, second: Clump, third: Clump) {
  require rosette.may_lead(first, second) and rosette.may_lead(second, third)
  claim rosette.may_lead(first, third)
}

// The standard that README.md promises. It shares no number and no table of rosettes with the code
// above, so that a slip in either is caught.
spec fn meets_the_standard(clump: Clump, rosette: Rosette) -> Bool {
  fibers = clump.fibers
  wools = [Kind.red_wool, :gold_wool, :green_wool, :blue_wool, :violet_wool, :pink_wool]
  fibers.size >= 100 and match rosette {
    :featherweight =>
      fibers.sum(fiber => fiber.kind.bulk) * 5 >= fibers.sum(fiber => fiber.kind.weight) * 21
    :crumb_catcher => fibers.count(fiber => fiber.kind == :crumb) * 10 >= fibers.size
    :purebred => wools.any(wool => fibers.count(fiber => fiber.kind == wool) * 5 >= fibers.size * 3)
    :dynasty => clump.arrivals.count(arrival => arrival.clump.fibers.size >= 20) >= 12
  }
}
