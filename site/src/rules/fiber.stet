// The stuff that gathers under a sofa. Even a crumb counts as a fiber here.

// `weight` is in milligrams, and `bulk` is how much room it takes up in a clump.
pub table Kind | label: Str    | weight: Size | bulk: Size | is_hooked: Bool {
  hair         | "hair"        | 3            | 9          | true
  fur          | "ferret fur"  | 1            | 5          | false
  lint         | "lint"        | 1            | 8          | false
  crumb        | "crumb"       | 12           | 2          | false
  red_wool     | "red wool"    | 2            | 7          | true
  gold_wool    | "gold wool"   | 2            | 7          | true
  green_wool   | "green wool"  | 2            | 7          | true
  blue_wool    | "blue wool"   | 2            | 7          | true
  violet_wool  | "violet wool" | 2            | 7          | true
  pink_wool    | "pink wool"   | 2            | 7          | true
}

// Hair and wool have hooks, and nothing else does.
claim every kind: Kind {
  kind.is_hooked == (kind == :hair or Dye.all.any(dye => dye.wool == kind))
}

// There's one sock of each dye. `polarity` is the sign of the charge that it takes when it's
// rubbed.
pub table Dye | wool: Kind   | polarity: Int {
  red         | :red_wool    | 1
  gold        | :gold_wool   | 1
  green       | :green_wool  | -1
  blue        | :blue_wool   | -1
  violet      | :violet_wool | -1
  pink        | :pink_wool   | 1
}

// Each sock sheds wool of its own color, and none is left uncharged by rubbing.
claim every dye: Dye {
  dye.wool.name == "{dye.name}_wool" and dye.polarity.abs() == 1
}

// Fibers are numbered in the order that they came under the sofa.
pub data Fiber { id: Size, kind: Kind }

pub spec fn copies(fibers: [Fiber], fiber: Fiber) -> Int { fibers.count(other => other == fiber) }
