// The ferret's rounds. On each visit it draws up a list of errands, runs them, and leaves again.
import random { Rng }
import shading { Vec2, cos, direction, vec2 }
import ../room { Room }
import ../rules/fiber { Dye }
import ../rules/ledger { Number }
import ./ferret { Ferret, den }
import ./litter { Litter }
import ./plans { Errand, doorway, is_fair_game, plan }
import ./socks { Sock, cuff }

const trotting: F32 = 330.0
const bolting: F32 = 720.0

// It crouches this long before a pounce, which gives the viewer time to shoo it.
const crouching_seconds: F32 = 3.5

// `busy` is how many seconds it has spent on the first errand, apart from getting there.
pub type Rounds {
  pub readonly ferret: Ferret,
  pub readonly errands: List<Errand>,
  pub readonly carried: Dye? = none,
  pace: F32 = trotting,
  busy: F32 = 0,
}

pub fn Rounds.new(room: Room) -> Rounds {
  Rounds { ferret: Ferret(den(room.gap())), errands: [:wait(7)] }
}

pub fn Rounds.is_away(self) -> Bool { @errands.is_empty() or @errands[0] is :wait(_) }

// The bunny that it's going to pounce on during this visit.
pub fn Rounds.prey(self, litter: Litter, spared: [Number]) -> Number? {
  for errand in @errands {
    if errand is :pounce(number) and is_fair_game(litter, number, spared) { return number }
  }

  none
}

// A poke makes it drop everything and run home, by way of the doorway unless it's already past it.
pub fn Rounds.shoo(edit self) {
  if @is_away() { return }
  var errands: List<Errand> = if @errands[0] == :go_home { [] } else { [:go(doorway)] }
  errands.extend([:go_home, :wait(12)])
  self = Rounds { ferret: @ferret, errands, pace: bolting }
}

// The ferret's head keeps its place on the floor. The room beyond the fringe is always as deep.
pub fn Rounds.stretch_floor(edit self, stretch: Vec2) {
  shift = vec2(@ferret.head().x, max(@ferret.head().y, 0.0)) * (stretch - 1)
  for edit joint in @ferret.spine { joint += shift }
}

// Starts a visit, with a newly stolen sock if the stash lacks one.
pub fn Rounds.begin(
  edit litter: Litter,
  edit socks: List<Sock>,
  room: Room,
  spared: [Number],
  edit rng: Rng,
) -> Rounds {
  ferret = Ferret(room.gap() - vec2(0, 300))
  carried = Dye.all.first_where(dye => socks.all(sock => sock.dye != dye))
  errands = plan(litter, socks, carried, room, spared, edit rng)
  if carried is some(dye) {
    litter.admit_sock(dye)
    socks.push(Sock { dye, at: ferret.head(), angle: -1 })
  }

  Rounds { ferret, errands, carried }
}

pub fn Rounds.step(
  edit self,
  edit litter: Litter,
  edit socks: List<Sock>,
  room: Room,
  spared: [Number],
  edit rng: Rng,
  seconds: F32,
) {
  require not @errands.is_empty()

  @ferret.drowsiness = max(@ferret.drowsiness - seconds, 0.0)
  is_done = match @errands[0] {
    :wait(duration) => @spend(seconds) > duration
    :go(place) => @ferret.run_to(place * room.size, @pace, seconds)
    :go_home => @go_home(edit socks, room, seconds)
    :nap => @nap(seconds)
    :grab(dye) => @grab(dye, socks, seconds)
    :worry => @worry(edit litter, edit socks, edit rng, seconds)
    :let_go => @let_go()
    :pounce(number) => @pounce(edit litter, number, spared, seconds)
  }

  for edit sock in socks {
    if sock.dye == @carried {
      sock.trail_from(@ferret.mouth(), direction(@ferret.heading - 1.9))
    }
  }

  if is_done {
    _ = @errands.remove(0)
    @busy = 0
  }
}

// Each of these does one step of an errand, and returns true when the errand is finished.

fn Rounds.go_home(edit self, edit socks: List<Sock>, room: Room, seconds: F32) -> Bool {
  if not @ferret.run_to(den(room.gap()), @pace, seconds) { return false }
  socks.retain(sock => sock.dye != @carried)
  @let_go()
}

// It turns around on the spot until it's curled up, and then sleeps.
fn Rounds.nap(edit self, seconds: F32) -> Bool {
  if @spend(seconds) < 2.6 {
    @ferret.move(220, 2.7, seconds)
  } else {
    @ferret.move(0, 0, seconds)
    @ferret.drowsiness = min(@ferret.drowsiness + seconds * 2, 1.0)
  }

  @busy > 18
}

fn Rounds.grab(edit self, dye: Dye, socks: [Sock], seconds: F32) -> Bool {
  sock = socks.first_where(other => other.dye == dye) else panic("only the ferret takes socks away")
  if not @ferret.run_to(sock.place_of(cuff), @pace, seconds) { return false }
  @carried = dye
  true
}

// It shakes the sock in its mouth, which rubs the sock against its fur.
fn Rounds.worry(
  edit self,
  edit litter: Litter,
  edit socks: List<Sock>,
  edit rng: Rng,
  seconds: F32,
) -> Bool {
  @ferret.move(0, cos(@spend(seconds) * 15) * 9, seconds)
  for edit sock in socks {
    if sock.dye == @carried {
      sock.rub(edit litter, :ferret, sock.at, 560 * seconds, edit rng)
    }
  }

  @busy > 3.3
}

fn Rounds.let_go(edit self) -> Bool {
  @carried = none
  true
}

fn Rounds.pounce(
  edit self,
  edit litter: Litter,
  number: Number,
  spared: [Number],
  seconds: F32,
) -> Bool {
  if not is_fair_game(litter, number, spared) { return true }
  prey = litter.bodies[number]
  distance = (prey.at - @ferret.head()).length() - prey.radius
  if @busy < crouching_seconds {
    is_crouching = distance < 230
    if is_crouching { @busy += seconds }
    _ = @ferret.run_to(prey.at, if is_crouching { 25 } else { @pace }, seconds)
    return false
  }

  if not @ferret.run_to(prey.at, bolting, seconds) and distance > 0 { return false }
  litter.burst(number)
  true
}

fn Rounds.spend(edit self, seconds: F32) -> F32 {
  @busy += seconds
  @busy
}
