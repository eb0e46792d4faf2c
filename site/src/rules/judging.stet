// What makes a prize specimen: it has to be large, and to have wool from several socks.
import ./clump { Clump }
import ./fiber { Dye, Kind }

pub table Ribbon | label: Str     | fibers: Size | colors: Size {
  third          | "Third prize"  | 300          | 2
  second         | "Second prize" | 550          | 4
  first          | "First prize"  | 850          | 6
}

// A color only counts if there's this much of it.
pub const fibers_for_a_color = 25

pub fn count(clump: Clump, kind: Kind) -> Int { clump.fibers.count(fiber => fiber.kind == kind) }

pub fn colors(clump: Clump) -> Int {
  Dye.all.count(dye => count(clump, dye.wool) >= fibers_for_a_color)
}

pub fn deserves(clump: Clump, ribbon: Ribbon) -> Bool {
  clump.size() >= ribbon.fibers and colors(clump) >= ribbon.colors
}

// The best ribbon that a clump deserves.
pub fn award(clump: Clump) -> Ribbon? {
  claim every ribbon: Ribbon {
    deserves(clump, ribbon) == (result is some(best) and Int(ribbon) <= Int(best))
  }

  if deserves(clump, :first) { return :first }
  if deserves(clump, :second) { return :second }
  if deserves(clump, :third) { :third } else { none }
}
