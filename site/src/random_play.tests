// Whatever the viewer does, briefly or for a whole day, the world keeps its rules.
import random { Rng }
import shading { Vec2, vec2 }
import ./history/record
import ./history/tree { Span }
import ./motion/leaders
import ./report { Report, mark_place }
import ./rules/awards { Aim }
import ./rules/clump { Clump }
import ./rules/rosettes { Rosette }
import ./visit { Visit, fill, first_sight }

// Places are in 255ths of the window, and may be some way outside it.
type Move =
  | sweep(x: u8, y: u8)
  | press(x: u8, y: u8)
  | release
  | leave
  | scrub(sock: u8)
  | resize(shape: u8)
  | pick_apart(pieces: u8)
  | pluck(piece: u8)
  | aim(Aim)

fn Visit.make(edit self, move: Move) {
  match move {
    :sweep(x, y) => @handle(:touch(1, :move(vec2(F32(x), F32(y)) / 170 - 0.25)))
    :press(x, y) => @handle(:touch(1, :press(vec2(F32(x), F32(y)) / 255)))
    :release => @handle(:touch(1, :release))
    :leave => @handle(:touch(1, :leave))
    :scrub(k) => {
      at = @world.room.to_window(@world.socks[Int(k) % @world.socks.size].at)
      @handle(:touch(1, :press(at)))
      @handle(:touch(1, :move(at + 0.3)))
    }
    :aim(aim) => @handle(:set_aim(aim))
    :resize(shape) => @resize(0.2 + F32(shape) / 60)
    :pick_apart(pieces) => {
      @handle(:lift_leader)
      @handle(:set_picked(pieces))
      while @exhibit is some(shown) and not shown.is_on_stand() { @step() }
      @handle(:leave_in_pieces)
    }
    :pluck(piece) => @pluck_leader(piece)
  }
}

// `piece` is how far through its history the plucked one joined, in 256ths.
fn Visit.pluck_leader(edit self, piece: u8) {
  number = @world.leader() else return
  whole = copy @world.litter.clump(number)
  position = whole.arrivals.size * Int(piece) / 256
  span = Span {
    start: 1 + whole.arrivals[..position].sum(arrival => arrival.clump.size()),
    size: whole.arrivals[position].clump.size(),
  }

  @handle(:lift_leader)
  @handle(:choose(span))
  while @exhibit is some(shown) and not shown.is_on_stand() { @step() }
  @handle(:pluck(span))
  expect @world.litter.clump(number) == whole.plucking(position).rest
}

// The fibers in a history, found by walking down it to each seed.
fn leaves_of(clump: Clump) -> List<Int> {
  [Int(clump.seed.id)] + clump.arrivals.flat_map(arrival => leaves_of(arrival.clump))
}

// Laying out a tree relies on this to keep its recursion shallow.
fn has_no_guest_larger_than_its_host(clump: Clump) -> Bool {
  var size = 1
  for arrival in clump.arrivals {
    if arrival.clump.size() > size or not has_no_guest_larger_than_its_host(arrival.clump) {
      return false
    }

    size += arrival.clump.size()
  }

  true
}

fn expect_all_is_well(visit: Visit) {
  (litter, size) = (visit.world.litter, visit.world.room.size)
  expect litter.bodies.size == litter.ledger.floor.size and litter.ledger.fibers_on_floor() <= 2600
  var seen = litter.ledger.socks.flat_map(sock => sock.fibers.map(fiber => Int(fiber.id)))
  for specimen in litter.ledger.shelf { seen.extend(leaves_of(specimen.clump)) }
  for number, body in litter.bodies {
    clump = litter.clump(number)
    seen.extend(leaves_of(clump))
    expect has_no_guest_larger_than_its_host(clump)
    expect body.curls.size == clump.size() and body.sides.size == clump.size()
    expect visit.exhibit is not none or (0 <= body.at.x <= size.x and 0 <= body.at.y <= size.y)

    // The ears of the very largest bunnies reach past 400 mm.
    expect body.curls.all(curl => curl.point(1).length() < max(400, body.radius * 2.3))
  }

  expect seen.sorted() == List.filled_by(litter.ledger.kinds.size, id => id)

  expect (mark_place(visit.world) is none) == (Report.of(visit.world).prey is none)

  socks = visit.world.socks
  expect socks.size >= 3 and Set.of(socks.map(sock => sock.dye)).size == socks.size
}

test "whatever the viewer does, each fiber has one shape, and it's on the floor" (
  moves: [Move; 8],
) {
  set_time_limit(300s)
  var visit = first_sight
  for move in moves {
    visit.make(move)
    for _ in 0..12 { visit.step() }
  }

  expect_all_is_well(visit)
}

// ## Long games

// The last fields say what the game has met so far.
type Game {
  visit: Visit,
  rng: Rng,
  steps: Int = 0,
  ferret_last_away: Int = 0,
  ferret_visits: Int = 0,
  bursts: Int = 0,
  darnings: Int = 0,
  most_fibers: Int = 0,
}

fn Game.step(edit self) {
  (was_away, prey, socks) =
    (@visit.world.rounds.is_away(), @visit.world.prey(), @visit.world.socks.size)
  leading = [@visit.world.aim, :ribbons]
    .filter_map(aim => leaders.leader(@visit.world.litter, aim))
    .map(number => (number, @visit.world.litter.clump(number).size()))
  @visit.step()
  @steps += 1
  world = @visit.world

  // While the viewer plays, a leader may join another or be rolled out, but it never shrinks.
  for (number, size) in leading {
    if not world.hand.is_playing() { break }
    expect world.litter.ledger.floor.get(number) is none
      or world.litter.clump(number).size() >= size
  }

  if @steps % 20 == 0 { expect_all_is_well(@visit) }

  // The ferret never gets stuck on an errand.
  if world.rounds.is_away() { @ferret_last_away = @steps }
  expect @steps - @ferret_last_away < 90 * 60

  if was_away and not world.rounds.is_away() { @ferret_visits += 1 }
  if world.socks.size < socks { @darnings += 1 }
  if prey is some(number)
      and world.prey() is none
      and world.litter.bodies.get(number)?.curls.size == 1 {
    @bursts += 1
  }

  @most_fibers = max(@most_fibers, world.litter.ledger.fibers_on_floor())
  if @visit.exhibit is not none { @visit.handle(:put_back) }
}

// Presses at one place, and strokes to each of the others in so many steps.
fn Game.stroke(edit self, places: [Vec2], steps: Int) {
  @visit.handle(:touch(1, :press(@visit.world.room.to_window(places[0]))))
  for k in 1..places.size {
    for step in 1..=steps {
      at = places[k - 1].mix(places[k], F32(step) / F32(steps))
      @visit.handle(:touch(1, :move(@visit.world.room.to_window(at))))
      @step()
    }
  }

  @visit.handle(:touch(1, :release))
}

fn Game.rub_a_sock(edit self) {
  ledger = @visit.world.litter.ledger
  at = @visit.world.socks.max_by(sock => ledger.sock(sock.dye).fibers.size + @rng.below(80))?.at
    else panic("there are socks")
  @stroke(List.filled_by(25, k => at + vec2(if k % 2 == 0 { -65 } else { 65 }, 0)), 8)
}

// Sweeps the leader out if it has a ribbon, and otherwise toward another bunny.
fn Game.herd(edit self) {
  litter = @visit.world.litter
  leader = litter.bodies[leaders.leader(litter, :ribbons) else return @rub_a_sock()]
  other = litter.bodies[@rng.choice(litter.bunnies()) else panic("there's the leader")]
  goal = if leader.awards.ribbon is none { other.at } else { @visit.world.room.gap() - vec2(0, 60) }
  heading = (goal - leader.at).normalize_or_zero()
  @stroke([leader.at - heading * 60, leader.at + heading * 200], 36)
}

fn Game.meddle(edit self) {
  (x, y) = (u8(@rng.below(256)), u8(@rng.below(256)))
  moves: [Move] = [
    :sweep(x, y),
    :press(x, y),
    :release,
    :leave,
    :scrub(x),
    :resize(x),
    :pick_apart(x),
    :pluck(x),
  ]
  @visit.make(moves[@rng.below(moves.size)])
  for _ in 0..12 { @step() }
}

fn Game.poke_the_ferret(edit self) {
  at = @visit.world.rounds.ferret.spine[4]
  if at.y > 0 { @stroke([at, at], 1) }
}

// `rubbing` is how many moves in a hundred go to the socks.
fn Game.play(edit self, seconds: Int, rubbing: Int) {
  end = @steps + seconds * 60
  while @steps < end {
    roll = @rng.below(100)
    if roll < rubbing {
      @rub_a_sock()
    } else if roll < 88 {
      @herd()
    } else if roll < 98 {
      @meddle()
    } else {
      @poke_the_ferret()
    }
  }
}

// The viewer plays, rubs the last fibers onto a nearly full floor, goes away, and comes back to
// aim for each rosette in turn.
fn play_a_game(seed: Int) -> Game {
  var game = Game { visit: first_sight, rng: random.new(seed) }
  game.play(60, rubbing: 40)
  fill(edit game.visit, 2590)
  game.play(15, rubbing: 100)
  game.visit.make(:leave)
  for _ in 0..135 * 60 { game.step() }
  for rosette in Rosette.all {
    game.visit.make(:aim(:rosette(rosette)))
    game.play(30, rubbing: 25)
  }

  game
}

test "the rules hold for a whole day of play, with the ferret, bursts, prizes and a full floor" {
  set_time_limit(600s)
  games = [1, 2, 3].map(play_a_game)

  // If a change to the physics fails one of these, make the games meet that thing again.
  expect games.all(game => game.ferret_visits >= 5)
  expect games.any(game => game.bursts > 0)
  expect games.any(game => game.darnings > 0)
  expect games.any(game => game.most_fibers == 2600)
  expect games.any(game => game.visit.world.litter.ledger.shelf.size >= 2)

  for specimen in games.flat_map(game => game.visit.world.litter.ledger.shelf) {
    expect record.read_back(record.write(specimen)) == specimen
  }
}
