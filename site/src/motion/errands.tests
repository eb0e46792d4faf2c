import ./gathering

// The ferret's part of the world, which is much quicker to step than the whole.
type Outing { rounds: Rounds, litter: Litter, socks: List<Sock>, room: Room, rng: Rng }

fn Outing.new(seed: Int, aspect: F32) -> Outing {
  var litter = Litter(), rng = random.new(seed)
  room = Room(aspect, 0)
  var socks = gathering.stash_socks(edit litter, room)
  rounds = Rounds.begin(edit litter, edit socks, room, [], edit rng)
  Outing { rounds, litter, socks, room, rng }
}

// Runs for so many steps, or until the ferret is home. Returns the steps that it took.
fn Outing.run(edit self, most: Int = 90 * 60) -> Int {
  for steps in 0..most {
    if @rounds.is_away() { return steps }
    @rounds.step(edit @litter, edit @socks, @room, [], edit @rng, 1.0 / 60.0)
  }

  most
}

test "at any moment of any visit, a poke sends the ferret home soon, and no later than it would go" (
  seed: u8,
  shape: u8,
) {
  var outing = Outing(seed, 0.3 + F32(shape) / 80)
  var unpoked = copy outing
  for remaining in reverse 0..=unpoked.run() {
    if remaining % 20 == 0 {
      var poked = copy outing
      poked.rounds.shoo()
      expect poked.run() <= min(remaining, 7 * 60)
    }

    _ = outing.run(most: 1)
  }
}
