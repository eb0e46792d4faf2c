// Everything under the sofa. It's all on the CPU, so it outlasts a GPU that's taken away.
import random { Rng }
import shading { Vec2, direction, vec2 }
import ./motion/air { Air }
import ./motion/errands { Rounds }
import ./motion/gap
import ./motion/gathering
import ./motion/hand { Hand }
import ./motion/leaders
import ./motion/litter { Litter }
import ./motion/snagging
import ./motion/socks { Sock }
import ./motion/static { Source, Spark }
import ./motion/steering { Steering }
import ./room { Room }
import ./rules/awards { Aim }
import ./rules/fiber { Dye }
import ./rules/ledger { Holder, Number }

pub const step_seconds: F32 = 1.0 / 60.0

// What the pointer did. Each point runs from (0, 0) to (1, 1) across the window.
pub type Touch = move(Vec2) | press(Vec2) | release | leave

// `held` is the sock that the hand rubs when it moves. `is_poking` is whether the latest press
// landed on the ferret.
pub type World {
  pub readonly room: Room,
  pub readonly air: Air,
  pub readonly litter: Litter,
  pub readonly socks: List<Sock>,
  pub readonly rounds: Rounds,
  pub readonly hand: Hand = Hand(),
  pub readonly steering: Steering = Steering(),
  pub readonly sparks: List<Spark> = [],
  pub readonly is_poking: Bool = false,
  pub readonly aim: Aim = :ribbons,
  held: Dye? = none,
  rng: Rng,
  aspect: F32,
  steps: Size = 0,
}
  // A sock is never in the hand and in the ferret's mouth at once.
  claim @held is none or @held != @rounds.carried

// `aspect` is the window's width over its height.
pub fn World.new(aspect: F32, seed: Int = 1) -> World {
  room = Room(aspect, 0)
  var litter = Litter(), rng = random.new(seed)
  socks = gathering.stash_socks(edit litter, room)
  gathering.strew(edit litter, room, edit rng)
  World { room, air: Air(room.size), litter, socks, rounds: Rounds(room), rng, aspect }
}

pub fn World.resize(edit self, aspect: F32) {
  if aspect == @aspect { return }
  room = Room(aspect, @room.time)
  stretch = room.size / @room.size
  @litter.set_places(body => body.at * stretch)
  for edit sock in @socks { sock.at *= stretch }
  @rounds.stretch_floor(stretch)
  @hand.set_places(at => room.from_window(@room.to_window(at)))
  (@aspect, @air, @room) = (aspect, Air(room.size), room)
}

pub fn World.touch(edit self, touch: Touch) {
  match touch {
    :move(uv) => @hand.move_to(@room.from_window(uv))
    :press(uv) => {
      @hand.press(@room.from_window(uv))
      @is_poking = @is_ferret_at(@hand.at)
      if @is_poking { @rounds.shoo() }
      @held = @sock_at(@hand.at)
    }
    :release => @hand.release()
    :leave => @hand.leave()
  }
}

pub fn World.set_aim(edit self, aim: Aim) { @aim = aim }

pub fn World.leader(self) -> Number? { leaders.leader(@litter, @aim) }

// These two throw pieces about, which may bump anything toward the gap. So after either, no
// bunny counts as steered.
pub fn World.pick_apart(edit self, number: Number, count: Int) {
  _ = @litter.pick_apart(number, count)
  @steering = Steering()
}

pub fn World.pluck(edit self, number: Number, position: Size) {
  @litter.pluck(number, position)
  @steering = Steering()
}

pub fn World.step(edit self) {
  @steps += 1
  @room = Room(@aspect, F32(@steps) * step_seconds)
  @hand.step(step_seconds)
  @use_hand()
  @move_ferret()
  for edit sock in @socks {
    if sock.dye != @rounds.carried { sock.step(@room.size, step_seconds) }
  }

  @feel_footsteps()
  @air.step(@room.time, step_seconds)
  gathering.drift_in(edit @litter, @room, edit @rng, step_seconds)
  @feel_static()
  @move_fluff()

  // These two visit every fiber, so they take turns.
  if @steps % 2 == 0 {
    snagging.tangle(edit @litter, @room, @steps / 2)
  } else {
    @litter.wind_up(0.08)
  }
}

fn World.move_fluff(edit self) {
  @steering.step(@hand, @litter.bodies)
  steered = @steering.bunnies()
  @litter.step(
    @room,
    @air,
    step_seconds,
    (number, body) => gap.is_open_to(number, body, @room, steered),
  )
  gap.roll_out(edit @litter, @room, steered)
}

// The hand rubs the sock that it was pressed on, and otherwise it fans the air.
fn World.use_hand(edit self) {
  if not @hand.is_pressed { @held = none }
  k = @socks.find_where(sock => sock.dye == @held) else return @hand.fan(edit @air)
  @socks[k].drag(@hand.at, 85)
  distance = min(@hand.velocity.length(), 1200.0) * step_seconds
  @socks[k].rub(edit @litter, :hand, @hand.at, distance, edit @rng)
}

// The ferret can snatch a sock out of the hand, and when it runs it pushes a draft ahead of it.
fn World.move_ferret(edit self) {
  // It only ever harms a large bunny, and neither leader while the viewer is playing.
  claim every number, fluff in (old @litter).ledger.floor {
    is_leader =
      leaders.leader(old @litter, @aim) == number or leaders.leader(old @litter, :ribbons) == number
    is_spared = fluff.clump.size() < 280 or (@hand.is_playing() and is_leader)
    if is_spared { @litter.ledger.floor.get(number)?.clump == fluff.clump }
  }

  spared = @spared()
  if @rounds.errands.is_empty() {
    @rounds = Rounds.begin(edit @litter, edit @socks, @room, spared, edit @rng)
  }

  @rounds.step(edit @litter, edit @socks, @room, spared, edit @rng, step_seconds)
  if @held == @rounds.carried { @held = none }
  ferret = @rounds.ferret
  if not @rounds.is_away() and ferret.speed > 50 {
    @air.stir(ferret.head(), direction(ferret.heading) * ferret.speed, 70, 0.12)
  }
}

fn World.spared(self) -> List<Number> {
  if @hand.is_playing() {
    [@aim, :ribbons].filter_map(aim => leaders.leader(@litter, aim))
  } else {
    []
  }
}

// The bunny that the ferret is after.
pub fn World.prey(self) -> Number? { @rounds.prey(@litter, @spared()) }

// One foot pushes a gust in under the fringe, and the other draws the air out behind it.
fn World.feel_footsteps(edit self) {
  for (foot, inward) in [(@room.left, F32(620)), (@room.right, F32(-480))] {
    if foot.lift > 1 {
      @air.stir(vec2(foot.x, 70), vec2(foot.facing * 260, inward), 130, 0.1)
    }
  }
}

pub fn World.is_ferret_at(self, at: Vec2) -> Bool {
  not @rounds.is_away() and @rounds.ferret.covers(at)
}

// A sock can be reached through a small bunny, but a large one hides it.
fn World.sock_at(self, at: Vec2) -> Dye? {
  if @litter.clump_at(at) is some(number) and @litter.bodies[number].radius > 80 { return none }
  @socks.last_where(sock => sock.dye != @rounds.carried and sock.covers(at))?.dye
}

// What a press would take hold of.
pub type Target = floor | sock | clump

pub fn World.under_hand(self) -> Target {
  if not @hand.is_here() { return :floor }
  if @sock_at(@hand.at) is not none { return :sock }
  if @is_ferret_at(@hand.at) or @litter.clump_at(@hand.at) is none { :floor } else { :clump }
}

// Everything whose charge is large enough to be felt.
pub fn World.sources(self) -> List<Source> {
  var found = @socks.map(sock => @source(:sock(sock.dye), sock.at, 85))
  if @hand.is_here() { found.push(@source(:hand, @hand.at, 35)) }
  if not @rounds.is_away() { found.push(@source(:ferret, @rounds.ferret.spine[4], 70)) }
  for number in @litter.bunnies() {
    body = @litter.bodies[number]
    found.push(@source(:fluff(number), body.at, body.radius))
  }

  found.filter(source => source.is_felt())
}

fn World.source(self, holder: Holder, at: Vec2, radius: F32) -> Source {
  Source { holder, at, radius, charge: @litter.ledger.charge(holder) }
}

fn World.feel_static(edit self) {
  sources = @sources()
  static.pull(edit @litter, sources, step_seconds)
  for edit spark in @sparks { spark.life -= step_seconds * 3 }
  @sparks.retain(spark => spark.life > 0)
  if static.discharge(edit @litter, sources) is some(spark) { @sparks.push(spark) }
  if @steps % 60 == 0 { static.leak(edit @litter, edit @rng) }
}
