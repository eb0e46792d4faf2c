import shading { vec2 }
import ./history/names { name_of }
import ./motion/body { Body }
import ./motion/helpers { littered, roll, roll_like, tie }
import ./motion/plans { doorway }
import ./report { Report, mark_place, tag_place }
import ./rules/clump { Clump }
import ./rules/fiber { Kind }
import ./rules/helpers as clumps { Recipe, featherweight, only_third, second_prize, third_prize }
import ./rules/judging

// ## Staging, for other files' tests too

// No other test file can write a World's fields, so these have to be here.

// Lays a ready-made clump on the floor.
pub fn plant(edit world: World, recipe: Recipe, at: Vec2) -> Number {
  roll(edit world.litter, recipe, at)
}

// Clears the floor of all but a clump like this one, which lies near the gap.
pub fn stage_alone(edit world: World, model: Clump) -> Number {
  world.litter = Litter()
  number = roll_like(edit world.litter, model, vec2(720, 120))
  world.litter.wind_up(1)
  number
}

// Clears the floor of all but a bunny of 200, which a Featherweight of 100 has just joined. What
// isn't wool of the 200 is hair.
pub fn stage_a_pair(edit world: World, at: Vec2, guest_at: Vec2, wool: Int = 0) -> Number {
  world.litter = Litter()
  host = plant(edit world, [(:hair, 200 - wool), (:red_wool, wool)], at)
  tie(edit world.litter, host, plant(edit world, featherweight, guest_at))
  host
}

// A floor with just three bunnies, whose numbers are returned. They have 600 fibers with second
// prize and 5% crumbs, 300 with 8%, and 50 with 20%.
pub fn stage_three_bunnies(edit world: World) -> (Number, Number, Number) {
  world.litter = Litter()
  wool = Dye.all[..4].map(dye => (dye.wool, 25))
  (
    plant(edit world, wool + [(Kind.crumb, 30), (Kind.hair, 470)], vec2(720, 150)),
    plant(edit world, [(:hair, 276), (:crumb, 24)], vec2(400, 400)),
    plant(edit world, [(:hair, 40), (:crumb, 10)], vec2(1200, 300)),
  )
}

// Sets all the air in front of the gap blowing at it, as the ferret or a slipper might.
pub fn blow_at_the_gap(edit world: World, speed: F32) {
  world.air.stir(world.room.gap(), vec2(0, -speed), 400, 1)
}

// Scatters lint until the floor has this many fibers, which would take many minutes of rubbing.
pub fn fill(edit world: World, fibers: Int) {
  for _ in world.litter.ledger.fibers_on_floor()..fibers {
    world.litter.drop(:lint, gathering.any_point(edit world.rng) * world.room.size)
  }
}

// ## Playing

fn World.run(edit self, seconds: F32) {
  for _ in 0..(seconds * 60).to_int_clamped() { @step() }
}

// Runs until something is true, and fails if that takes longer than this.
fn World.run_until(edit self, seconds: Int, is_over: fn(World) -> Bool) {
  for _ in 0..seconds * 60 {
    if is_over(self) { return }
    @step()
  }

  expect is_over(self)
}

fn World.point_at(edit self, at: Vec2) { @touch(:move(@room.to_window(at))) }

fn World.press_at(edit self, at: Vec2) { @touch(:press(@room.to_window(at))) }

// Moves the pointer steadily to a place.
fn World.glide(edit self, to: Vec2, seconds: F32) {
  (from, steps) = (@hand.at, (seconds * 60).to_int_clamped(1, 9999))
  for k in 1..=steps {
    @point_at(from.mix(to, F32(k) / F32(steps)))
    @step()
  }
}

fn World.scrub(edit self, dye: Dye, strokes: Int) {
  at = @socks.first_where(sock => sock.dye == dye)?.at else panic("that sock is here")
  @glide(at, 2.5)
  @press_at(at)
  for k in 0..strokes {
    @glide(at + vec2(if k % 2 == 0 { -65 } else { 65 }, 0), 0.13)
  }

  @touch(:release)
}

fn World.leading_body(self) -> Body { @litter.bodies[@leader() else panic("there's a bunny")] }

// Presses just behind the largest bunny, and sweeps through it toward a place.
fn World.herd(edit self, toward: Vec2) {
  from = @leading_body().at
  heading = (toward - from).normalize_or_zero()
  @press_at(from - heading * 60)
  @glide(from + heading * 200, 0.6)
  @touch(:release)
}

// Rubs two socks, and then herds the largest bunny into the others.
fn grow_a_prize() -> World {
  var world = World(1.6)
  world.point_at(vec2(360, 370))
  world.scrub(:red, 36)
  world.scrub(:gold, 36)
  for _ in 0..20 {
    if world.leading_body().awards.ribbon is not none { break }
    others = world.litter.bunnies().filter(number => number != world.leader())
    next = others.max_by(number => world.litter.clump(number).size()) else break
    world.herd(world.litter.bodies[next].at)
  }

  world
}

// ## The gap

test "a viewer can grow a prize specimen, and roll it out through the gap" {
  var world = grow_a_prize()
  expect world.litter.bodies.any((_, body) => body.awards.ribbon is not none)
  expect world.litter.ledger.shelf.is_empty()

  for _ in 0..12 {
    if world.litter.ledger.shelf.is_empty() { world.herd(vec2(720, -60)) }
  }

  [specimen] = world.litter.ledger.shelf else panic("one specimen was rolled out")
  expect judging.count(specimen.clump, :red_wool) >= 25
  expect world.litter.shelved[0].curls.size == specimen.clump.size()
}

test "the gap lets nothing out but a prize, and only while the viewer is steering" {
  var world = grow_a_prize()
  world.touch(:leave)
  world.run(5)
  world.litter.set_places(body => if body.awards.ribbon is none { body.at } else { vec2(720, 30) })
  world.litter.set_velocities((body, _) => if body.awards.ribbon is none {
    body.velocity
  } else {
    vec2(0, -900)
  })

  world.run(1)
  expect world.litter.ledger.shelf.is_empty()

  var young = World(1.6)
  young.point_at(vec2(700, 600))
  for _ in 0..4 {
    young.glide(vec2(720, -90), 1)
    young.press_at(vec2(700, 600))
  }

  expect young.litter.ledger.shelf.is_empty()
    and young.litter.bodies.all((_, body) => body.at.y >= 0)
}

// A world with nothing on its floor but a third prize, a little short of the gap.
fn with_a_prize_waiting() -> (World, Number) {
  var world = World(1.6)
  world.litter = Litter()
  number = plant(edit world, only_third, vec2(720, 200))
  (world, number)
}

test "a prize that's blown at the gap stays in, though the pointer twitches in a far corner" {
  var (world, number) = with_a_prize_waiting()
  var nearest: F32 = 200
  for k in 0..4 * 60 {
    if k % 60 == 0 { world.point_at(vec2(10 + F32(k / 60 % 2) * 5, 710)) }

    if 90 <= k < 150 { blow_at_the_gap(edit world, 600) }
    world.step()
    expect world.litter.ledger.shelf.size == 0
    nearest = min(nearest, world.litter.bodies[number].at.y)
  }

  expect nearest == 0
}

test "a prize that's swept from behind coasts out after the finger has lifted" {
  var (world, number) = with_a_prize_waiting()
  world.press_at(vec2(720, 400))
  world.glide(vec2(720, 180), 0.3)
  for touch in [Touch.release, :leave] { world.touch(touch) }
  expect world.litter.bodies[number].at.y > 100

  world.run_until(2, now => not now.litter.bodies.has(number))
  expect world.litter.ledger.shelf.map(prize => prize.awards.ribbon) == [:third]
}

// The pointer moves 5 mm at a place and leaves. Then a small bunny joins a third prize, and a gale
// blows them at the gap. Returns whether they become a prize.
fn is_won_after_a_join(pointer_at: Vec2) -> Bool {
  var world = World(1.6)
  world.litter = Litter()
  large = plant(edit world, only_third, vec2(720, 200))
  small = plant(edit world, [(:hair, 30)], vec2(200, 600))
  world.point_at(pointer_at)
  world.glide(pointer_at + vec2(5, 0), 0)
  world.touch(:leave)
  expect world.steering.bunnies().size == 1

  tie(edit world.litter, large, small)
  both = copy world.litter.clump(large).fibers
  var nearest: F32 = 200
  for _ in 0..2 * 60 {
    blow_at_the_gap(edit world, 900)
    world.step()
    if world.litter.bodies.get(large) is some(body) and (body.at.x - 720).abs() < 168 {
      nearest = min(nearest, body.at.y)
    }
  }

  // They may have snagged some drifting dust on the way.
  expect nearest < 20 and both.size == 330
  world.litter.ledger.shelf.any(prize => prize.clump.fibers[..330] == both)
}

test "a bunny that joins another passes on none of its steering, and takes none away" {
  expect not is_won_after_a_join(vec2(200, 700))
  expect is_won_after_a_join(vec2(720, 400))
}

// The pointer twitches, taps or rests at a place, and then so many 40ths of a second pass.
type Gesture { kind: Stir, x: u8, y: u8, pause: u8 }
type Stir = twitch | drag | tap | rest

// This follows README.md. The hand takes a moment to catch up with the pointer, so a gesture that's
// right at either limit could count or not.
test "a prize that's blown at the gap goes out just if the pointer has lately moved near it" (
  gestures: [Gesture; 2],
) {
  set_time_limit(300s)
  var (world, number) = with_a_prize_waiting()
  var since_near: F32 = 99, since_nearly: F32 = 99
  for gesture in gestures {
    at = vec2(720 + F32(gesture.x) * 2.8, F32(gesture.y) * 2.8)
    world.touch(:leave)
    world.point_at(at)
    if gesture.kind is :drag | :tap { world.press_at(at) }
    if gesture.kind is :twitch | :drag {
      body = world.litter.bodies[number]
      from_edge = (at - body.at).length() - body.radius
      if from_edge < 194 { since_near = 0 }
      if from_edge < 206 { since_nearly = 0 }
      world.point_at(at + vec2(5, 0))
    }

    world.step()
    world.touch(:release)
    pause = F32(gesture.pause) / 40
    world.run(pause)
    (since_near, since_nearly) = (since_near + pause, since_nearly + pause)
  }

  world.touch(:leave)
  world.litter.set_places(body => if body.is_bunny() { vec2(720, 0) } else { body.at })
  world.litter.set_velocities((_, _) => vec2(0, -900))
  world.step()
  is_out = not world.litter.bodies.has(number)
  if since_near < 3.9 { expect is_out }
  if since_nearly > 4.2 { expect not is_out }
}

// ## The ferret and the socks

test "the ferret steals a sock of every color, and worries them until they shed" {
  set_time_limit(300s)
  var world = World(1.6)
  wool_in_socks = world.litter.ledger.socks.sum(sock => sock.fibers.size)
  world.run_until(60, now => now.socks.size == 6 and now.rounds.is_away())
  expect Set.of(world.socks.map(sock => sock.dye)).size == 6
  expect world.socks.all(sock => sock.at.y > 80)
  expect world.litter.ledger.socks.sum(sock => sock.fibers.size) < wool_in_socks + 2 * 160 - 40
  expect world.litter.ledger.charge(:ferret) != 0
}

test "a sock that's rubbed bare is taken away, and comes back darned" {
  set_time_limit(300s)
  var world = World(1.6)
  while world.litter.ledger.sock(:green).fibers.size > 10 {
    _ = world.litter.shed(:green, vec2(900, 600))
  }

  world.run_until(40, now => now.socks.all(sock => sock.dye != :green))
  world.run_until(20, now => now.socks.any(sock => sock.dye == :green))
  expect world.litter.ledger.sock(:green).fibers.size == 160
}

test "once the ferret has carried a sock off, the hand that held it no longer rubs it" {
  var world = World(1.6)
  for _ in 44..world.litter.ledger.sock(:green).fibers.size {
    _ = world.litter.shed(:green, vec2(900, 600))
  }

  world.run_until(
    40,
    now => now.rounds.errands == [:grab(:green), :go(doorway), :go_home, :wait(4)],
  )
  at = world.socks.first_where(sock => sock.dye == :green)?.at else panic("it's still here")
  world.press_at(at)
  expect world.held == :green

  world.run_until(10, now => now.rounds.errands.first() == :go_home)
  wool = world.litter.ledger.sock(:green).fibers.size
  for k in 0..6 {
    world.glide(at + vec2(if k % 2 == 0 { -65 } else { 65 }, 0), 0.13)
  }

  expect (world.litter.ledger.sock(:green).fibers.size, world.litter.ledger.charge(:hand))
    == (wool, 0)
}

test "a press on a large bunny doesn't take hold of the sock that's under it" {
  var world = grow_a_prize()
  world.socks[0].at = world.leading_body().at
  world.press_at(world.leading_body().at)
  expect world.held is none and world.under_hand() == :clump
}

test "a poke at the ferret's mouth takes back the sock that's there" {
  var world = World(1.6)
  world.run_until(30, now => now.rounds.errands.first() == :worry)
  world.run(1)
  (dye, mouth) = (world.rounds.carried, world.rounds.ferret.mouth())
  world.press_at(mouth)
  expect dye is not none and world.held == dye and world.rounds.carried is none
  expect world.rounds.errands.last() == :wait(12)
}

// ## The ferret's prey

// Whether the ferret comes in hunting a bunny of this size, when the rest of the floor is crumbs.
fn comes_in_hunting(size: Int, fibers_on_floor: Int) -> Bool {
  var world = World(1.6)
  world.run_until(10, now => now.rounds.errands.is_empty())
  world.litter = littered(fibers_on_floor - size)
  bunny = plant(edit world, [(:hair, size)], vec2(720, 400))
  world.step()
  expect not world.rounds.is_away()
  world.prey() == bunny
}

test "the ferret hunts a bunny of 280 on a floor of 1,275, and not if either has one fiber fewer" {
  expect comes_in_hunting(280, 1275)
  expect not comes_in_hunting(280, 1274)
  expect not comes_in_hunting(279, 1275)
}

// A prize specimen lies on a floor that's crowded enough for the ferret to go hunting.
fn crowded_world() -> World {
  var world = grow_a_prize()
  while world.litter.ledger.fibers_on_floor() < 1400 { world.litter.drop(:crumb, vec2(30, 30)) }
  world
}

test "the ferret spares the viewer's prize, but bursts one that has been left for a minute" {
  set_time_limit(300s)
  var world = crowded_world()
  for _ in 0..59 {
    world.run(1)
    expect world.prey() != world.leader()
  }

  world.run_until(90, now => now.rounds.errands.first() is some(:pounce(_)))
  prey = world.prey() else panic("it's hunting")
  world.run_until(20, now => now.prey() is none)
  expect world.litter.clump(prey).is_loose()
}

// Whether the ferret goes for a large leader, in the 50 seconds after the viewer does this.
fn hunts_the_leader_after(touches: [Touch]) -> Bool {
  var world = World(1.6)
  _ = plant(edit world, third_prize, vec2(720, 400))
  fill(edit world, 1400)
  for touch in touches { world.touch(touch) }
  for _ in 0..50 * 60 {
    world.step()
    if world.prey() is some(prey) and prey == world.leader() { return true }
  }

  false
}

test "a tap counts as playing, though a finger that only taps never moves" {
  expect hunts_the_leader_after([])
  expect not hunts_the_leader_after([:press(vec2(0.5, 0.95)), :release])
}

// The ferret has set out to burst a third prize on a crowded floor, whose number is returned.
fn start_a_hunt(edit world: World) -> Number {
  prey = plant(edit world, third_prize, vec2(400, 400))
  fill(edit world, 1400)
  world.run_until(10, now => now.prey() is not none)
  expect world.prey() == prey
  prey
}

// Keeps the pointer moving over the sofa's rail, well away from the fluff.
fn World.fidget_until_the_ferret_leaves(edit self) {
  for k in 0..80 {
    if @rounds.is_away() { return }
    @glide(vec2(40 + F32(k % 2) * 30, -170), 0.5)
  }

  expect @rounds.is_away()
}

test "the ferret spares the leader if the viewer comes back while it's on its way" {
  var world = World(1.6)
  prey = start_a_hunt(edit world)
  world.fidget_until_the_ferret_leaves()
  expect world.litter.clump(prey).size() >= 300
}

test "the ferret spares its prey if that takes the lead" {
  var world = World(1.6)
  rival = plant(edit world, second_prize, vec2(1100, 300))
  world.touch(:leave)
  prey = start_a_hunt(edit world)
  world.pick_apart(rival, 500)
  expect world.leader() == prey

  world.fidget_until_the_ferret_leaves()
  expect world.litter.clump(prey).size() >= 300
}

test "the ferret spares both leaders, even one that it was after before the aim changed" {
  var world = World(1.6)
  (ribboned, crumby, _) = stage_three_bunnies(edit world)
  fill(edit world, 1400)
  world.touch(:leave)
  world.run_until(30, now => now.rounds.errands.first() is some(:pounce(_)))
  expect world.leader() == ribboned and world.prey() == crumby

  world.set_aim(:rosette(:crumb_catcher))
  expect world.leader() == crumby and world.prey() is none
  for _ in 0..2 {
    world.run_until(20, now => not now.rounds.is_away())
    world.fidget_until_the_ferret_leaves()
    expect world.litter.clump(ribboned).size() >= 600 and world.litter.clump(crumby).size() >= 300
  }

  // It spares neither once they've been left for a minute.
  world.hand = Hand()
  expect world.spared().is_empty()
}

test "the ferret bursts a large bunny that isn't the leader, unless it's poked" {
  var world = World(1.6)
  _ = plant(edit world, second_prize, vec2(1100, 300))
  world.touch(:leave)
  prey = start_a_hunt(edit world)
  world.run_until(30, now => now.rounds.errands.first() is some(:pounce(_)))

  var shooed = copy world
  world.run_until(20, now => now.prey() is none)
  expect world.litter.clump(prey).is_loose()

  shooed.press_at(shooed.rounds.ferret.spine[4])
  shooed.run_until(6, now => now.rounds.is_away())
  expect shooed.litter.clump(prey).size() >= 300
}

test "a ferret that's poked on its way out doesn't come back in" {
  var world = World(1.6)
  world.run_until(
    60,
    now => now.rounds.errands.first() == :go_home and now.rounds.ferret.head().y < -250,
  )
  world.press_at(world.rounds.ferret.spine[12])
  for _ in 0..6 * 60 {
    world.step()
    expect world.rounds.ferret.head().y < 0
  }
}

test "the hint stops warning about a bunny that has been left in pieces" {
  var world = World(1.6)
  prey = start_a_hunt(edit world)
  expect Report.of(world).prey == name_of(world.litter.clump(prey))
  world.pick_apart(prey, 200)
  expect Report.of(world).prey is none
}

// Whether a place in the window is at a bunny, or no further above or below it than its edge.
fn World.is_by(self, place: Vec2?, number: Number) -> Bool {
  body = @litter.bodies[number]
  offset = @room.from_window(place else return false) - body.at
  offset.x.abs() < 1 and offset.y.abs() < body.radius * 1.2
}

test "the mark follows the prey and not its namesake, the leader keeps its tag, and a poke ends it" {
  var world = World(1.6)
  leader = plant(edit world, second_prize, vec2(1100, 300))

  // Names come around every 77 fibers, so the next seed has the leader's.
  while world.litter.ledger.kinds.size % 77 != world.litter.clump(leader).seed.id % 77 {
    world.litter.drop(:crumb, vec2(30, 30))
  }

  world.touch(:leave)
  prey = start_a_hunt(edit world)
  start = world.litter.bodies[prey].at
  for _ in 0..10 {
    world.run(0.3)
    report = Report.of(world)
    expect report.prey == name_of(world.litter.clump(prey)) and report.prey == report.leader?.name
    expect world.is_by(mark_place(world), prey) and world.is_by(tag_place(world), leader)
  }

  // The ferret's draft has blown it some way.
  expect (world.litter.bodies[prey].at - start).length() > 30
  world.press_at(world.rounds.ferret.spine[4])
  expect mark_place(world) is none and Report.of(world).prey is none
  expect world.is_by(tag_place(world), leader)
}

test "a leader that's the prey wears the mark in place of its tag, until the viewer comes back" {
  var world = World(1.6)
  prey = start_a_hunt(edit world)
  expect world.is_by(mark_place(world), prey) and tag_place(world) is none
  world.touch(:leave)
  expect mark_place(world) is none and world.is_by(tag_place(world), prey)
}

// ## The room

test "someone walks past, and their steps blow a gust under the sofa and draw it out again" {
  var world = World(1.6)
  world.steps = 24 * 60
  world.rounds = Rounds(world.room)
  world.run_until(3, now => now.air.velocity_at(vec2(330, 110)).y > 200)
  world.run_until(2, now => now.air.velocity_at(vec2(720, 70)).y < -120)
  expect 0 < world.room.left.x < 1440 or 0 < world.room.right.x < 1440
}

test "a napping ferret stays in the picture when a phone is turned upright" {
  set_time_limit(300s)
  var world = World(2.2)
  world.run_until(400, now => now.rounds.ferret.drowsiness == 1)
  world.resize(1 / 2.2)
  world.run(1)
  expect 0 < world.rounds.ferret.head().x < world.room.size.x
}

// Where each thing is, as a fraction of the floor, and where the hand is in the window. The room
// beyond the fringe is always as deep.
fn World.layout(self) -> List<Vec2> {
  head = @rounds.ferret.head()
  ferret = head / vec2(@room.size.x, if head.y > 0 { @room.size.y } else { 700 })
  things = @socks.map(sock => sock.at) + @litter.bodies.map((_, body) => body.at)
  [@room.to_window(@hand.at), ferret] + things.map(at => at / @room.size)
}

test "whenever the window changes shape, and however it does, everything keeps its place" {
  var world = World(1.6), rng = random.new(1)
  for _ in 0..100 {
    world.touch(:move(gathering.any_point(edit rng)))
    world.run(0.3)
    (before, cursor) = (world.layout(), gathering.any_point(edit rng))
    world.touch(:move(cursor))
    world.resize(0.2 + F32(rng.float()) * 4)
    for k, place in world.layout() { expect (place - before[k]).length() < 0.001 }

    // The hand goes on to where the pointer still is.
    var hand = copy world.hand
    for _ in 0..60 { hand.step(step_seconds) }
    expect (world.room.to_window(hand.at) - cursor).length() < 0.001
  }
}
