// Lays a clump's history out as a tree. The root is the clump as it is now, each fork is a join,
// and each leaf is a fiber, so the further out a fork is, the earlier it happened.
import shading { Vec2, mix, vec2 }
import ../motion/curl { quirk }
import ../rules/clump { Clump }

// A run of a clump's fibers. Everything in its history is one, since a guest's fibers stay
// together.
pub data Span { start: Size, size: Size }

pub fn Span.overlaps(self, other: Span) -> Bool {
  @start < other.start + other.size and other.start < @start + @size
}

// Which of the clump's arrivals this is, if it's all of one and nothing else.
pub fn Span.position_in(self, clump: Clump) -> Size? {
  claim if result is some(position) { position < clump.arrivals.size }
  claim every k, arrival in clump.arrivals {
    before = clump.arrivals[..k].sum(earlier => earlier.clump.size())
    (result == k) == (@start == 1 + before and @size == arrival.clump.size())
  }

  var start = 1
  for k, arrival in clump.arrivals {
    if @start == start and @size == arrival.clump.size() { return k }
    start += arrival.clump.size()
  }

  none
}

// A place in the tree has an x from -1.0 to 1.0 across its crown, and a y from 0.0 at the root to
// 1.0 at the top. `piece` says which of the whole clump's arrivals this is a part of.
pub data Limb { from: Vec2, to: Vec2, span: Span, piece: Size }
pub data Leaf { at: Vec2, fork: Vec2, piece: Size }

// There's a leaf for each of the clump's fibers, in the same order.
pub data Tree { limbs: List<Limb>, leaves: List<Leaf> }

pub fn Tree.of(clump: Clump) -> Tree {
  unplaced = Leaf { at: Vec2.zero(), fork: Vec2.zero(), piece: 0 }
  var tree = Tree { limbs: [], leaves: List.filled(clump.size(), unplaced) }
  tree.grow(clump, 0, 0, Vec2.zero(), none)
  tree
}

// Each leaf has a slot of its own across the crown. This clump's slots begin at `first_slot`, and
// its fibers at `start`. A host is never smaller than its guest, so the recursion stays shallow.
fn Tree.grow(edit self, clump: Clump, start: Size, first_slot: Size, from: Vec2, piece: Size?) {
  var at = from, size = clump.size(), on_left = 0, on_right = 0
  for k, arrival in reverse clump.arrivals {
    // The stem bends toward the middle of what's left, but only sharply after a large branch.
    bend = if k + 1 == clump.arrivals.size { 1.0 } else { min((@height(size) - at.y) * 9, 1.0) }
    fork = vec2(mix(at.x, @across(first_slot + on_left, size), bend), @height(size))
    @limbs.push(Limb { from: at, to: fork, span: Span { start, size }, piece: piece else k })

    // The guest goes on the lighter side, which keeps the stem in the middle.
    guest = arrival.clump
    size -= guest.size()
    slot = first_slot + on_left + (if on_left <= on_right { 0 } else { size })
    if on_left <= on_right { on_left += guest.size() } else { on_right += guest.size() }
    @grow(guest, start + size, slot, fork, piece else k)
    at = fork
  }

  tip = vec2(@across(first_slot + on_left, 1), mix(at.y, 1, 0.5 + quirk(clump.seed, 3) * 0.5))
  @limbs.push(Limb { from: at, to: tip, span: Span { start, size: 1 }, piece: piece else 0 })
  @leaves[start] = Leaf { at: tip, fork: at, piece: piece else 0 }
}

// The middle of some slots.
fn Tree.across(self, first_slot: Int, count: Int) -> F32 {
  F32(first_slot * 2 + count) / F32(@leaves.size) - 1
}

// The smaller a clump was, the higher up it is.
fn Tree.height(self, size: Size) -> F32 {
  share = F32(size) / F32(@leaves.size)
  0.1 + (1 - mix(share, share.pow(0.3), 0.62)) * 0.85
}
