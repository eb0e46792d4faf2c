// What the ferret means to do on a visit. errands.stet carries it out.
import math { pi }
import random { Rng }
import shading { Vec2, direction, vec2 }
import ../room { Room }
import ../rules/fiber { Dye }
import ../rules/ledger { Number }
import ./gathering { any_point, crowded }
import ./litter { Litter }
import ./socks { Sock }

// Places are fractions of the floor, so that they're still on it if the window changes.
pub type Errand = wait(F32) | go(Vec2) | go_home | nap | grab(Dye) | worry | let_go | pounce(Number)

pub const doorway = vec2(0.5, 0.1)

// The ferret takes away a sock that has fewer fibers than this, and steals it again once it's
// darned.
const threadbare = 45

// `carried` is the sock that it comes in with, and `spared` are bunnies that it has to leave alone.
pub fn plan(
  litter: Litter,
  socks: [Sock],
  carried: Dye?,
  room: Room,
  spared: [Number],
  edit rng: Rng,
) -> List<Errand> {
  var errands: List<Errand> = [:go(doorway)]
  if carried is not none {
    errands.extend([:go(clear_spot(socks, room, edit rng)), :let_go])
  }

  ledger = litter.ledger
  if rng.choice(socks) is some(toy) {
    errands.extend([:grab(toy.dye), :worry, :go(clear_spot(socks, room, edit rng)), :let_go])
  }

  if prey(litter, spared) is some(number) { errands.push(:pounce(number)) }

  // It doesn't dawdle while there are socks still to be stolen.
  worn = socks.first_where(sock => ledger.sock(sock.dye).fibers.size < threadbare)
  is_at_leisure = socks.size == Dye.all.size and worn is none
  if is_at_leisure { errands.push(:go(somewhere(edit rng))) }
  if is_at_leisure and rng.chance(0.5) { errands.extend([:go(somewhere(edit rng)), :nap]) }

  if worn is some(sock) { errands.push(:grab(sock.dye)) }
  errands + [:go(doorway), :go_home, :wait(if is_at_leisure { F32(rng.between(8, 18)) } else { 4 })]
}

// Once the floor is crowded, the ferret bursts a large bunny, so there's always loose fluff to
// roll.
fn prey(litter: Litter, spared: [Number]) -> Number? {
  if litter.ledger.fibers_on_floor() < crowded * 3 / 4 { return none }
  game = litter.bunnies().filter(number => is_fair_game(litter, number, spared))
  game.max_by(number => litter.clump(number).size())
}

// This has to hold right up to the pounce. Meanwhile the prey may join another bunny, be rolled out
// or picked apart, or become the one that's spared.
pub fn is_fair_game(litter: Litter, number: Number, spared: [Number]) -> Bool {
  not spared.has(number)
    and litter.ledger.floor.get(number) is some(prey)
    and prey.clump.size() >= 280
}

fn somewhere(edit rng: Rng) -> Vec2 { any_point(edit rng) * vec2(0.7, 0.45) + vec2(0.15, 0.28) }

// The best of a few places along the walls, for being far from every sock.
fn clear_spot(socks: [Sock], room: Room, edit rng: Rng) -> Vec2 {
  places =
    List.filled_by(12, _ => vec2(0.5, 0.3) + direction(F32(rng.float()) * pi) * vec2(0.5, 0.68))
  places.max_by(place => socks.map(sock => (sock.at - place * room.size).length()).min() else 0)
    else doorway
}
