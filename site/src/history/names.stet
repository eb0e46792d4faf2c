// What the bunnies are called.
import ../rules/clump { Clump }

const titles: [Str; _] = ["Sir", "Lady", "Old", "Baron", "Auntie", "Captain", "Wee"]

const surnames: [Str; _] = [
  "Fluffington", "Tumble", "Lintworth", "Whiffle", "Dander", "Mothwick", "Fuzzby", "Drift",
  "Crumbsby", "Snaggle", "Woolsey",
]

// A clump is named for its seed, so it keeps its name as it grows.
pub fn name_of(clump: Clump) -> Text {
  "{titles[clump.seed.id % titles.size]} {surnames[clump.seed.id % surnames.size]}"
}
