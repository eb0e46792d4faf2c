import ../world { World }
import ./helpers { Joins, grown, largest }

fn Span.holds(self, other: Span) -> Bool {
  @start <= other.start and other.start + other.size <= @start + @size
}

fn expect_a_true_tree(clump: Clump) {
  tree = Tree.of(clump)
  expect tree.limbs.size == clump.size() * 2 - 1
  expect Set.of(tree.leaves.map(leaf => (leaf.at.x * 1e4).to_int_clamped())).size == clump.size()
  for limb in tree.limbs {
    expect -1 < limb.to.x < 1 and limb.from.y < limb.to.y <= 1
    above = tree.limbs.filter(other => other.from == limb.to)
    if limb.span.size == 1 {
      expect above.is_empty() and tree.leaves[limb.span.start].at == limb.to
    } else {
      expect above.size == 2 and above.all(branch => limb.span.holds(branch.span))
      expect above.sum(branch => branch.span.size) == limb.span.size
    }
  }

  for k, leaf in tree.leaves {
    expect k == 0 or clump.arrivals[leaf.piece].clump.fibers.has(clump.fibers[k])
  }
}

test "a tree has a leaf for every fiber, a fork for every join, and branches that add up" {
  litter = World(1.6).litter
  for number in litter.bunnies() { expect_a_true_tree(litter.clump(number)) }
}

test "any history makes such a tree" (joins: Joins) { expect_a_true_tree(grown(joins)) }

test "so does a bunny of all that the floor can hold" { expect_a_true_tree(largest()) }
