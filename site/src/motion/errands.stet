// What the ferret does. On each visit it draws up a list of errands, runs them, and leaves again.
import random { Rng }
import shading { Vec2, vec2 }
import ../room { Room }
import ./ferret { Ferret, den }
import ./gathering { any_point }

const trotting: F32 = 330.0
const bolting: F32 = 720.0

// Places are fractions of the floor, so that they're still on it if the window changes.
pub type Errand = wait(F32) | go(Vec2) | go_home | nap

const doorway = vec2(0.5, 0.1)

// `busy` is how many seconds it has spent on the first errand, apart from getting there.
pub type Rounds {
  pub readonly ferret: Ferret,
  pub readonly errands: List<Errand>,
  pace: F32 = trotting,
  busy: F32 = 0,
}

pub fn Rounds.new(room: Room) -> Rounds {
  Rounds { ferret: Ferret(den(room.gap())), errands: [:wait(7)] }
}

pub fn Rounds.is_away(self) -> Bool { @errands.first() is some(:wait(_)) }

// A poke sends it home, whatever it was doing.
pub fn Rounds.shoo(edit self) {
  (@errands, @pace, @busy) = ([:go(doorway), :go_home, :wait(12)], bolting, 0)
}

pub fn Rounds.step(edit self, room: Room, edit rng: Rng, seconds: F32) {
  if @errands.is_empty() {
    self = Rounds { ferret: Ferret(room.gap() - vec2(0, 240)), errands: plan(edit rng) }
  }

  @ferret.drowsiness = max(@ferret.drowsiness - seconds, 0.0)
  is_done = match @errands[0] {
    :wait(duration) => @spend(seconds) > duration
    :go(place) => @ferret.run_to(place * room.size, @pace, seconds)
    :go_home => @ferret.run_to(den(room.gap()), @pace, seconds)
    :nap => @nap(seconds)
  }

  if is_done {
    _ = @errands.remove(0)
    @busy = 0
  }
}

fn Rounds.spend(edit self, seconds: F32) -> F32 {
  @busy += seconds
  @busy
}

// It turns around on the spot until it's curled up, and then sleeps.
fn Rounds.nap(edit self, seconds: F32) -> Bool {
  if @spend(seconds) < 2.6 {
    @ferret.move(220, 2.7, seconds)
  } else {
    @ferret.move(0, 0, seconds)
    @ferret.drowsiness = min(@ferret.drowsiness + seconds * 2, 1.0)
  }

  @busy > 18
}

fn plan(edit rng: Rng) -> List<Errand> {
  var errands: List<Errand> = [:go(doorway), :go(somewhere(edit rng))]
  if rng.chance(0.4) { errands.extend([:go(somewhere(edit rng)), :nap]) }
  errands + [:go(doorway), :go_home, :wait(F32(rng.between(8, 20)))]
}

fn somewhere(edit rng: Rng) -> Vec2 { any_point(edit rng) * vec2(0.7, 0.45) + vec2(0.15, 0.33) }
