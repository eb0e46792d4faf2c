// A clump and its history. It begins as one fiber, its seed, and each thing that joins it is a
// clump with a history of its own, so a clump is a tree. A loose fiber is a seed that nothing has
// joined.
import ./fiber { Fiber, copies }
import ./snag { Snag, ties }

// A clump of this many fibers is a dust bunny.
pub const bunny_size = 20

// A clump as it was when it joined another, and the snag that joined them.
pub data Arrival { clump: Clump, snag: Snag }

pub type Clump {
  pub readonly seed: Fiber,
  pub readonly arrivals: List<Arrival>,
  pub readonly fibers: List<Fiber>,
  pub readonly weight: Size,
  pub readonly bulk: Size,
}
  // The history adds up to the contents.
  claim @fibers == gathered(@seed, @arrivals)
  claim @weight == @fibers.sum(fiber => fiber.kind.weight)
  claim @bulk == @fibers.sum(fiber => fiber.kind.bulk)
  // Each arrival is tied by a hook to something that was there before it.
  claim every k, arrival in @arrivals {
    ties(arrival.snag, gathered(@seed, @arrivals[..k]), arrival.clump.fibers)
  }

// The seed, and then all that arrived, in order.
spec fn gathered(seed: Fiber, arrivals: [Arrival]) -> [Fiber] {
  [seed] + arrivals.flat_map(arrival => arrival.clump.fibers)
}

// `part` is the clump as it was partway through its history.
pub proof fn had_room_for_the_next(whole: Clump, part: Clump) {
  require part.seed == whole.seed and part.arrivals.size < whole.arrivals.size
  require part.arrivals == whole.arrivals[..part.arrivals.size]

  spec next = whole.arrivals[part.arrivals.size]
  claim ties(next.snag, part.fibers, next.clump.fibers)
  claim part.size() + next.clump.size() <= whole.size()

  prove whole.arrivals == part.arrivals + [next] + whole.arrivals[part.arrivals.size + 1..]
}

pub fn Clump.new(seed: Fiber) -> Clump {
  claim result.fibers == [seed]

  Clump { seed, arrivals: [], fibers: [seed], weight: seed.kind.weight, bulk: seed.kind.bulk }
}

pub fn Clump.size(self) -> Size { @fibers.size }

pub fn Clump.is_loose(self) -> Bool { @arrivals.is_empty() }

pub fn Clump.is_bunny(self) -> Bool { @size() >= bunny_size }

pub fn Clump.absorb(edit self, take guest: Clump, snag: Snag) {
  proved require ties(snag, @fibers, guest.fibers)
  claim @fibers == old @fibers + guest.fibers
  claim @arrivals == old @arrivals + [Arrival { clump: guest, snag }]

  @fibers.extend(guest.fibers)
  @weight += guest.weight
  @bulk += guest.bulk
  @arrivals.push(Arrival { clump: guest, snag })
}

// Takes off the last thing that joined, just as it was when it arrived.
pub fn Clump.pick(edit self) -> Clump? {
  claim result == (old @arrivals).last()?.clump
  claim if result is some(piece) {
    old @fibers == @fibers + piece.fibers and @arrivals == (old @arrivals)[..@arrivals.size]
  } else {
    identical(self, old self)
  }

  last = try @arrivals.pop()
  @fibers.truncate(@fibers.size - last.clump.size())
  @weight -= last.clump.weight
  @bulk -= last.clump.bulk
  last.clump
}

// What would be left if the last few things that joined were picked off.
pub fn Clump.without_last(self, count: Int) -> Clump {
  claim result.seed == @seed
  claim result.arrivals == @arrivals[..@arrivals.size - count.clamp(0, @arrivals.size)]

  var rest = copy self
  for picked in 0..count {
    invariant rest.seed == @seed and rest.arrivals == @arrivals[..max(@arrivals.size - picked, 0)]

    _ = rest.pick()
  }

  rest
}

// The `pieces` are the one that was plucked, and then those that couldn't stay without it.
pub data Plucking { rest: Clump, pieces: List<Clump> }

// What would come of plucking out the arrival at this position. What's left has to be a history
// that could have happened, so a later arrival only stays if it could still have joined.
pub fn Clump.plucking(self, position: Size) -> Plucking {
  require position < @arrivals.size
  claim result.rest.seed == @seed and result.rest.arrivals == staying(@seed, @arrivals, position)
  claim result.pieces.first() == @arrivals[position].clump
  claim result.pieces.all(piece => @arrivals.any(arrival => arrival.clump == piece))

  // No fiber is lost or copied.
  claim every fiber: Fiber {
    copies(@fibers, fiber)
      == copies(result.rest.fibers, fiber) + result.pieces.sum(piece => copies(piece.fibers, fiber))
  }

  claim @size() == result.rest.size() + result.pieces.sum(piece => piece.fibers.size)

  // A pluck never leaves a guest larger than its host, for which a saved prize would be refused.
  claim if hosts_are_largest(@seed, @arrivals) { hosts_are_largest(@seed, result.rest.arrivals) }

  var rest = Clump(@seed), pieces = List<Clump>()
  for k, arrival in @arrivals {
    invariant rest.seed == @seed and rest.arrivals == staying(@seed, @arrivals[..k], position)
    invariant if k <= position {
      rest.arrivals == @arrivals[..k] and pieces.is_empty()
    } else {
      pieces.first() == @arrivals[position].clump
    }

    invariant every fiber: Fiber {
      copies(gathered(@seed, @arrivals[..k]), fiber)
        == copies(rest.fibers, fiber) + pieces.sum(piece => copies(piece.fibers, fiber))
    }

    invariant gathered(@seed, @arrivals[..k]).size
      == rest.size() + pieces.sum(piece => piece.fibers.size)
    invariant if hosts_are_largest(@seed, @arrivals) { hosts_are_largest(@seed, rest.arrivals) }

    if k < position or (k > position and rest.could_take(arrival)) {
      rest.absorb(arrival.clump, arrival.snag)
    } else {
      pieces.push(arrival.clump)
    }
  }

  Plucking { rest, pieces }
}

fn Clump.could_take(self, arrival: Arrival) -> Bool {
  arrival.clump.size() <= @size() and arrival.snag.holds(@fibers, arrival.clump.fibers)
}

// The arrivals that a pluck leaves, as README.md words it.
spec fn staying(seed: Fiber, arrivals: [Arrival], plucked: Int) -> [Arrival] {
  last = arrivals.last() else return []
  position = arrivals.size - 1
  earlier = staying(seed, arrivals[..position], plucked)
  (host, guest) = (gathered(seed, earlier), last.clump.fibers)
  can_stay = position != plucked and ties(last.snag, host, guest) and guest.size <= host.size
  if position < plucked or can_stay { earlier + [last] } else { earlier }
}

spec fn hosts_are_largest(seed: Fiber, arrivals: [Arrival]) -> Bool {
  every k, arrival in arrivals {
    arrival.clump.fibers.size <= gathered(seed, arrivals[..k]).size
  }
}
