// Where fluff comes from: some is there at the start, and more keeps drifting in from the room.
import math { tau }
import random { Rng }
import shading { Vec2, direction, vec2 }
import ../room { Room }
import ../rules/fiber { Kind }
import ./litter { Litter }
import ./snagging
import ./socks { Sock }

// Nothing more drifts in while the floor has this many fibers.
pub const crowded = 1700

const household_dust: [Kind; _] = [
  :lint, :lint, :lint, :lint, :lint, :lint, :lint, :hair, :hair, :hair, :fur, :fur, :crumb,
]

fn any_dust(edit rng: Rng) -> Kind { household_dust[rng.below(household_dust.size)] }

// A point from (0, 0) to (1, 1).
pub fn any_point(edit rng: Rng) -> Vec2 {
  (x, y) = rng.float32_pair()
  vec2(x, y)
}

// What the ferret has stolen so far. Each place is a fraction of the floor.
const first_socks: [Sock; _] = [
  Sock { dye: :red, at: vec2(0.25, 0.52), angle: 0.35 },
  Sock { dye: :blue, at: vec2(0.75, 0.5), angle: 2.5 },
  Sock { dye: :gold, at: vec2(0.14, 0.83), angle: -0.5 },
  Sock { dye: :green, at: vec2(0.87, 0.82), angle: -2.9 },
]

pub fn stash_socks(edit litter: Litter, room: Room) -> List<Sock> {
  for sock in first_socks { litter.admit_sock(sock.dye) }
  first_socks.map(sock => Sock { ..sock, at: sock.at * room.size })
}

// Where the first bunnies are, as a fraction of the floor, and how many fibers each has.
const first_bunnies: [(Vec2, Int); _] = [
  (vec2(0.42, 0.4), 85),
  (vec2(0.63, 0.24), 40),
  (vec2(0.2, 0.25), 30),
  (vec2(0.6, 0.7), 52),
  (vec2(0.84, 0.36), 24),
  (vec2(0.36, 0.82), 26),
]

// The first bunnies are rolled by the same rules as any others, so their histories are real.
fn roll_first_bunnies(edit litter: Litter, room: Room, edit rng: Rng) {
  proved require litter.ledger.load() == 0
  claim litter.ledger.load() <= 600

  for k, (place, size) in first_bunnies {
    for count in 0..size {
      invariant litter.ledger.load() <= k * 100 + count

      (angle, distance) = rng.float32_pair()
      at = place * room.size + direction(angle * tau) * (distance * 110)
      if k > 0 and count % 4 == 0 {
        _ = litter.shed(first_socks[k % first_socks.size].dye, at)
      } else {
        litter.drop(any_dust(edit rng), at)
      }
    }
  }

  homes = first_bunnies.map(((place, _)) => place * room.size)
  for round in 0..90 {
    litter.set_velocities((_, _) => (any_point(edit rng) - 0.5) * 500)
    litter.set_places(body => {
      home = homes.min_by(place => (place - body.at).length()) else body.at
      body.at.mix(home, 0.04) + body.velocity * 0.01
    })

    snagging.tangle(edit litter, room, round)
    litter.wind_up(0.15)
  }

  litter.set_velocities((_, _) => Vec2.zero())
}

pub fn strew(edit litter: Litter, room: Room, edit rng: Rng) {
  proved require litter.ledger.load() == 0

  roll_first_bunnies(edit litter, room, edit rng)
  for count in 0..420 {
    invariant litter.ledger.load() <= 600 + count

    litter.drop(any_dust(edit rng), any_point(edit rng) * (room.size - 40) + 20)
  }
}

// Crumbs and some of the dust sift down from the cushions, and the rest blows in under the fringe.
// A floor that has been swept bare fills faster.
pub fn drift_in(edit litter: Litter, room: Room, edit rng: Rng, seconds: F32) {
  claim litter.ledger.load() <= max((old litter).ledger.load(), 1700)

  per_second = if litter.bodies.size < 300 { 9.0 } else { 3.0 }
  if not rng.chance(F64(seconds) * per_second) or litter.ledger.fibers_on_floor() >= crowded {
    return
  }

  (kind, place, toss) = (any_dust(edit rng), any_point(edit rng), any_point(edit rng))
  if kind == :crumb or rng.chance(0.6) {
    litter.drop(kind, place * room.size, (toss - 0.5) * 200)
  } else {
    litter.drop(kind, vec2(place.x * room.size.x, 0), vec2(toss.x * 300 - 150, 300 + toss.y * 1400))
  }
}
