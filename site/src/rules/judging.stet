// What earns a ribbon: a clump has to be large, and to have wool from several socks.
import ./clump { Clump }
import ./fiber { Dye, Fiber, Kind }

pub table Ribbon | label: Str     | fibers: Size | colors: Size {
  third          | "Third prize"  | 300          | 2
  second         | "Second prize" | 550          | 4
  first          | "First prize"  | 850          | 6
}

// A color only counts if there's this much of it.
pub const fibers_for_a_color = 25

pub fn count(clump: Clump, kind: Kind) -> Int { clump.fibers.count(fiber => fiber.kind == kind) }

// The dyes that it has enough of to count.
pub fn colors(clump: Clump) -> List<Dye> {
  Dye.all.filter(dye => count(clump, dye.wool) >= fibers_for_a_color)
}

pub fn deserves(clump: Clump, ribbon: Ribbon) -> Bool {
  claim result == meets_the_standard(clump.fibers, ribbon)

  clump.size() >= ribbon.fibers and colors(clump).size >= ribbon.colors
}

// The best ribbon that a clump deserves.
pub fn best_ribbon(clump: Clump) -> Ribbon? {
  claim every ribbon: Ribbon {
    deserves(clump, ribbon) == (result is some(best) and Int(ribbon) <= Int(best))
  }

  if deserves(clump, :first) { return :first }
  if deserves(clump, :second) { return :second }
  if deserves(clump, :third) { :third } else { none }
}

// The standard that README.md promises. It shares no number and no table with the code above, so
// that a slip in either is caught.
spec fn meets_the_standard(fibers: [Fiber], ribbon: Ribbon) -> Bool {
  wools = [Kind.red_wool, :gold_wool, :green_wool, :blue_wool, :violet_wool, :pink_wool]
  showing = wools.count(wool => fibers.count(fiber => fiber.kind == wool) >= 25)
  match ribbon {
    :third => fibers.size >= 300 and showing >= 2
    :second => fibers.size >= 550 and showing >= 4
    :first => fibers.size >= 850 and showing == 6
  }
}
