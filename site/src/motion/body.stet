// Where a piece of fluff is, and how it moves. The ledger says what it's made of.
import shading { Vec2, Vec3, vec2, vec3 }
import ../room { Room, leg_radius }
import ../rules/awards { Awards }
import ../rules/clump { Clump, bunny_size }
import ../rules/fiber { Fiber }
import ./curl { Curl, leaning, quirk }
import ./ears
import ./turn { Turn }

// Friction slows things by this many millimeters a second in each second.
const sliding_friction: F32 = 240.0
const rolling_friction: F32 = 60.0

// `curls` has the shape of each of the clump's fibers, in the same order, and `sides` has the side
// of the ball that each is wound onto. `awards` are what it would win if it were rolled out now,
// and `perk` is how far its ears are up, from 0.0 to 1.0. Something that has just been picked apart
// snags nothing for `shy_seconds`, which gives the pieces time to scatter.
pub data Body {
  at: Vec2,
  velocity: Vec2 = Vec2.zero(),
  turn: Turn,
  radius: F32,
  curls: List<Curl>,
  sides: List<Vec3>,
  awards: Awards = Awards {},
  perk: F32 = 0,
  shy_seconds: F32 = 0,
}

pub spec fn Body.has_shapes_for(self, clump: Clump) -> Bool {
  @curls.size == clump.fibers.size and @sides.size == clump.fibers.size
}

// It has a shape for each of the clump's fibers, and the awards that the judges would give it.
pub spec fn Body.fits(self, clump: Clump) -> Bool {
  @has_shapes_for(clump) and @awards == Awards.of(clump)
}

pub fn Body.loose(clump: Clump, at: Vec2) -> Body {
  Body {
    at,
    turn: Turn.flat(quirk(clump.seed, 2) * 7),
    radius: radius_of(clump),
    curls: [Curl.flat(clump.seed)],
    sides: [leaning(clump.seed)],
  }
}

// A ball that's wound afresh from a clump's history, and has had time to settle.
pub fn Body.wound(clump: Clump, at: Vec2) -> Body {
  var body = Body.loose(clump, at)
  body.curls = clump.fibers.map(fiber => Curl.flat(fiber).turned(Turn.flat(quirk(fiber, 2) * 7)))
  for arrival in clump.arrivals {
    share = F32(arrival.clump.size()) / F32(body.sides.size + arrival.clump.size())
    side = leaning(arrival.clump.seed)
    body.sides.extend(arrival.clump.fibers.map(fiber => side_for(fiber, side, share)))
  }

  body.awards = Awards.of(clump)
  body.wind_up(clump, 0, 1)
  body
}

// A small guest stays a patch on the side where it landed, and a large one spreads right around.
fn side_for(fiber: Fiber, landing: Vec3, share: F32) -> Vec3 {
  (landing + leaning(fiber) * (0.7 + share * 3)).normalize_or_zero()
}

pub fn Body.is_bunny(self) -> Bool { @curls.size >= bunny_size }

// A place on the floor that the clump's fiber number `k` passes over.
pub fn Body.point(self, k: Int, t: F32) -> Vec2 { @at + @turn.apply(@curls[k].point(t)).xy() }

// Takes on a guest's fibers just where they are, and its momentum. `clump` is the two together, and
// `share` is the guest's part of its weight.
pub fn Body.absorb(edit self, guest: Body, clump: Clump, share: F32) {
  claim @curls.size == old @curls.size + guest.curls.size
  claim @sides.size == old @sides.size + guest.curls.size
  claim @awards == Awards.of(clump)

  center = @at.mix(guest.at, share)
  shift = @turn.undo(Vec3.of(center - @at, 0))
  for edit own in @curls { own.middle -= shift }

  side = @turn.undo(Vec3.of((guest.at - @at).normalize_or_zero(), 0))
  for arriving in guest.curls {
    @sides.push(side_for(clump.fibers[@curls.size], side, share))
    @curls.push(arriving.turned(guest.turn).reframed(Vec3.of(center - guest.at, 0), @turn))
  }

  @awards = Awards.of(clump)
  (@at, @velocity) = (center, @velocity.mix(guest.velocity, share))
}

// Gives up a piece, whose fibers begin at `start`. They fly off the way that they were facing.
pub fn Body.give_up(edit self, piece: Clump, start: Int) -> Body {
  proved require @sides.size == @curls.size
  claim result.fits(piece)
  claim @curls.size == old @curls.size - piece.size() and @sides.size == @curls.size

  end = start + piece.size()
  var middle = Vec3.zero()
  for own in @curls[start..end] { middle += own.middle / F32(piece.size()) }

  outward = @turn.apply(middle).xy()
  var leaving = Body.loose(piece, @at + outward)
  if not piece.is_loose() {
    leaving.curls = @curls[start..end].map(own => Curl { ..own, middle: own.middle - middle })
    (leaving.sides, leaving.turn) = (piece.fibers.map(leaning), @turn)
    leaving.awards = Awards.of(piece)
  }

  // Airy things stop sooner, so they're thrown harder.
  speed = (120 + quirk(piece.seed, 2) * 230) * (1 + airiness(piece) * 0.8)
  leaving.velocity = @velocity + outward.normalize_or_zero() * speed
  (leaving.shy_seconds, @shy_seconds) = (2.5, 2.5)
  @curls.remove_range(start, end)
  @sides.remove_range(start, end)
  leaving
}

// The nearest place to this one that isn't inside the ball.
pub fn Body.outside(self, place: Vec2) -> Vec2 {
  away = place - @at
  @at + away.normalize_or_zero() * max(away.length(), @radius)
}

// Once its pieces have gone, what's left is judged afresh, and a lone fiber lies flat.
pub fn Body.settle_as(edit self, rest: Clump) {
  claim if (old self).has_shapes_for(rest) { @fits(rest) }

  if rest.is_loose() { self = Body.loose(rest, @at) } else { @awards = Awards.of(rest) }
}

// Eases each fiber toward its place in the ball, by `amount` of the way. Charged fibers repel each
// other, and so stand on end.
pub fn Body.wind_up(edit self, clump: Clump, charge: Int, amount: F32) {
  @radius += (radius_of(clump) - @radius) * amount
  if clump.is_loose() { return }
  bristle = min(F32(charge).abs() / F32(clump.size() + 20) * 1.5, 1.0)
  is_perked = not @awards.is_empty() and @velocity.length() < 130
  @perk += ((if is_perked { 1.0 } else { 0.0 }) - @perk) * amount
  for k, edit own in @curls {
    fiber = clump.fibers[k]
    if is_perked and ears.side_of(fiber) is some(side) {
      in_ear = ears.curl_in(side, fiber, @radius).reframed(Vec3.zero(), @turn)
      own = own.mix(in_ear, min(amount * 3, 1.0))
    } else {
      order = F32(k) / F32(clump.size())
      own = own.mix(own.wound(fiber, @sides[k], @radius, order, bristle), amount)
    }
  }
}

fn radius_of(clump: Clump) -> F32 { F32(clump.bulk).pow(0.43) * 3.1 }

// Bulk for each milligram. Lint has 8, and a crumb has almost none.
pub fn airiness(clump: Clump) -> F32 { F32(clump.bulk) / F32(clump.weight) }

// The airier a clump is, the sooner it takes on the wind's velocity.
fn wind_caught(clump: Clump) -> F32 { 0.4 + airiness(clump) * 0.75 }

// Whatever their sizes, a clump with a hundredth more bulk for its weight catches more wind.
pub proof fn airy_catches_more_wind(airy: Clump, dense: Clump) {
  require airy.size() <= 2600 and dense.size() <= 2600
  require F64(airy.bulk) / F64(airy.weight) >= F64(dense.bulk) / F64(dense.weight) * 1.01
  claim wind_caught(airy) > wind_caught(dense)

  is_in_range(airy)
  is_in_range(dense)
}

proof fn is_in_range(clump: Clump) {
  claim 1 <= clump.size() <= clump.weight <= clump.size() * 12
  claim clump.size() * 2 <= clump.bulk <= clump.size() * 9
}

pub fn Body.blow(edit self, clump: Clump, wind: Vec2, seconds: F32) {
  @velocity += (wind - @velocity) * (wind_caught(clump) * seconds)
}

pub fn Body.travel(edit self, clump: Clump, seconds: F32) {
  @shy_seconds = max(@shy_seconds - seconds, 0.0)
  friction = (if clump.is_loose() { sliding_friction } else { rolling_friction }) * seconds
  speed = @velocity.length()
  if speed <= friction {
    @velocity = Vec2.zero()
    return
  }

  @velocity *= 1 - friction / speed
  moved = @velocity * seconds
  @at += moved

  // A loose fiber twirls flat on the floor, and a clump rolls.
  twirl = (quirk(clump.seed, 3) - 0.5) * speed * seconds
  @turn = @turn.spun(
    if clump.is_loose() {
      vec3(0, 0, twirl * 0.06)
    } else {
      vec3(-moved.y, moved.x, twirl * 0.6) / (@radius + 6)
    }
  )
}

// Air that's squeezed along the walls and the fringe eases fluff away, so that none gets stuck.
pub fn Body.keep_in(edit self, room: Room, seconds: F32) {
  margin = vec2(@radius, @radius).min(room.size * 0.3)
  @push_toward(@at.max(margin + 20).min(room.size - margin - vec2(20, 50)), 14 * seconds)
  @at = @at.max(vec2(margin.x * 0.5, 0)).min(room.size - margin * 0.5)

  leg = room.leg_near(@at.x)
  clearance = leg_radius + @radius * 0.7
  if (@at - leg).length_squared() < clearance * clearance {
    @push_toward(leg + (@at - leg).normalize_or_zero() * clearance, 90 * seconds)
  }
}

fn Body.push_toward(edit self, place: Vec2, firmness: F32) { @velocity += (place - @at) * firmness }
