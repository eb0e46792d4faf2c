// All the fluff on the floor. Each change goes through the ledger first, and the bodies follow it.
import shading { Vec2 }
import ../room { Room }
import ../rules/awards { Awards }
import ../rules/clump { Clump }
import ../rules/fiber { Dye, Kind }
import ../rules/ledger { Fluff, Holder, Ledger, Number }
import ../rules/snag { Snag }
import ./air { Air }
import ./body { Body }

// The floor never holds more fibers than this, since every one has to be moved and drawn.
pub const most_fibers = 2600

// A burst doesn't undo a tuft of up to this many fibers.
const largest_tuft_left_whole = 8

pub type Litter {
  pub readonly ledger: Ledger = Ledger(),
  pub readonly bodies: Map<Number, Body> = Map(),
  pub readonly shelved: List<Body> = [],
}
  // Each thing on the floor or the shelf has a body that fits it, and nothing else has one.
  claim every number: Number { @bodies.has(number) == @ledger.floor.has(number) }
  claim every number, body in @bodies { body.fits(@ledger.floor[number].clump) }
  claim @shelved.size == @ledger.shelf.size
  claim every k, body in @shelved { body.fits(@ledger.shelf[k].clump) }
  claim @ledger.load() <= 2600

pub fn Litter.new() -> Litter { Litter {} }

// ## Fibers

pub fn Litter.drop(edit self, kind: Kind, at: Vec2, velocity: Vec2 = Vec2.zero()) {
  proved require @ledger.load() < most_fibers
  claim @ledger.load() == (old @ledger).load() + 1

  number = @ledger.admit(kind)
  @bodies[number] = Body { ..Body.loose(@ledger.floor[number].clump, at), velocity }
}

pub fn Litter.admit_sock(edit self, dye: Dye) { @ledger.admit_sock(dye) }

pub fn Litter.shed(edit self, dye: Dye, at: Vec2, velocity: Vec2 = Vec2.zero()) -> Number? {
  proved require @ledger.load() < most_fibers
  claim @ledger.load() == (old @ledger).load() + (if result is none { 0 } else { 1 })
  claim @ledger.keeps_clumps_of(old @ledger, but: none)

  number = try @ledger.shed(dye)
  @bodies[number] = Body { ..Body.loose(@ledger.floor[number].clump, at), velocity }
  number
}

// The smaller of the two becomes part of the larger, if the snag holds.
pub fn Litter.join(edit self, one: Number, other: Number, snag: Snag) {
  claim @ledger.load() == (old @ledger).load()

  is_larger = @clump(one).size() >= @clump(other).size()
  (host, guest) = if is_larger { (one, other) } else { (other, one) }
  guest_weight = @clump(guest).weight
  if not @ledger.join(host, guest, snag) { return }
  joining = @bodies.swap_remove(guest) else panic("all fluff has a body")
  clump = @ledger.floor[host].clump
  @bodies[host].absorb(joining, clump, F32(guest_weight) / F32(clump.weight))
}

// Picks the last few things that joined a clump off it, and returns their numbers.
pub fn Litter.pick_apart(edit self, number: Number, count: Int) -> List<Number> {
  claim @ledger.keeps_clumps_of(old @ledger, but: number)
  spec whole = (old @ledger).floor.get(number)?.clump
  claim if (old @ledger).floor[number].clump.without_last(count) returns foretold {
    @ledger.floor[number].clump == foretold
  }

  claim result.all(piece => not (old @ledger).floor.has(piece))

  var pieces = List<Number>()
  while pieces.size < count and @ledger.pick(number) is some(piece) {
    invariant @ledger.keeps_clumps_of(old @ledger, but: number)
    invariant every other: Number { @bodies.has(other) == @ledger.floor.has(other) }
    invariant @ledger.floor.has(number) == (whole is not none)
    invariant if whole is some(clump) {
      left = @ledger.floor[number].clump
      pieces.size <= count.clamp(0, clump.arrivals.size)
        and left.seed == clump.seed
        and left.arrivals == clump.arrivals[..clump.arrivals.size - pieces.size]
    }

    invariant every other, body in @bodies {
      clump = @ledger.floor[other].clump
      body.has_shapes_for(clump) and (other == number or body.fits(clump))
    }

    throw_clear(edit @ledger, edit @bodies, number, piece, @ledger.floor[number].clump.size())
    pieces.push(piece)
  }

  @bodies[number].settle_as(@ledger.floor[number].clump)
  pieces
}

// Plucks out the arrival at this position, and whatever can't stay without it.
pub fn Litter.pluck(edit self, number: Number, position: Size) {
  require @ledger.floor.has(number) and position < @clump(number).arrivals.size
  claim @ledger.keeps_clumps_of(old @ledger, but: number)
  claim if (old @ledger).floor[number].clump.plucking(position) returns foretold {
    @ledger.floor[number].clump == foretold.rest
  }

  fibers = copy @clump(number).fibers
  pieces = @ledger.pluck(number, position)
  spec plucked = @ledger
  spec sizes = pieces.map(piece => plucked.floor[piece].clump.size())
  prove if (old @ledger).floor[number].clump.plucking(position) returns foretold {
    sizes == foretold.pieces.map(piece => piece.fibers.size)
  }

  prove fibers.size == plucked.floor[number].clump.size() + sizes.sum()

  // The last goes first, so that the others' shapes are still where their fibers were.
  for k, piece in reverse pieces {
    invariant @ledger.has_fibers_of(plucked)
    invariant every other: Number {
      @bodies.has(other) == ((old @bodies).has(other) or pieces[k..].has(other))
    }

    invariant every other, body in @bodies {
      other == number or body.fits(plucked.floor[other].clump)
    }

    invariant @bodies[number].sides.size == @bodies[number].curls.size
    invariant @bodies[number].curls.size == plucked.floor[number].clump.size() + sizes[..k].sum()

    start = fibers.find(@ledger.floor[piece].clump.seed) else panic("it came out of this clump")
    throw_clear(edit @ledger, edit @bodies, number, piece, start)

    // An early piece lies so deep that it might stop short of the surface, and be snagged again.
    @bodies[piece].at = @bodies[number].outside(@bodies[piece].at)
  }

  prove @bodies[number].has_shapes_for(@ledger.floor[number].clump)
  prove every other, body in @bodies { other == number or body.fits(@ledger.floor[other].clump) }
  @bodies[number].settle_as(@ledger.floor[number].clump)
}

// A piece that has come off takes its shapes, which begin at `start`, and its share of the charge.
fn throw_clear(
  edit ledger: Ledger,
  edit bodies: Map<Number, Body>,
  host: Number,
  piece: Number,
  start: Int,
) {
  proved require host != piece and bodies[host].sides.size == bodies[host].curls.size
  claim ledger.has_fibers_of(old ledger)
  claim bodies.has(host) and bodies.has(piece) and bodies[piece].fits(ledger.floor[piece].clump)
  claim bodies[host].curls.size == (old bodies)[host].curls.size - ledger.floor[piece].clump.size()
  claim bodies[host].sides.size == bodies[host].curls.size
  claim every other: Number {
    other == host or other == piece or identical(bodies.get(other), (old bodies).get(other))
  }

  share = ledger.charge(:fluff(host)) * ledger.floor[piece].clump.size() / bodies[host].curls.size
  leaving = bodies[host].give_up(ledger.floor[piece].clump, start)
  bodies[piece] = leaving
  ledger.conduct(:fluff(host), :fluff(piece), share)
}

// Undoes a bunny's whole history, apart from that of the smallest tufts.
pub fn Litter.burst(edit self, number: Number) {
  claim @ledger.keeps_clumps_of(old @ledger, but: number)

  for piece in @pick_apart(number, @clump(number).arrivals.size) {
    if @clump(piece).size() > largest_tuft_left_whole { @burst(piece) }
  }
}

// Moves a clump and its body to the shelf, if it has an award.
pub fn Litter.shelve(edit self, number: Number) {
  if not @ledger.shelve(number) { return }
  @shelved.push(@bodies.swap_remove(number) else panic("all fluff has a body"))
}

// ## Charge

pub fn Litter.rub(edit self, dye: Dye, rubber: Holder, amount: Size) {
  proved require rubber is :hand | :ferret
  claim @ledger.keeps_clumps_of(old @ledger, but: none)

  @ledger.rub(dye, rubber, amount)
}

pub fn Litter.conduct(edit self, from: Holder, to: Holder, amount: Int) {
  claim @ledger.keeps_clumps_of(old @ledger, but: none)

  @ledger.conduct(from, to, amount)
}

// ## Finding things

pub fn Litter.clump(self, number: Number) -> read Clump { @ledger.floor[number].clump }

pub fn Litter.bunnies(self) -> List<Number> {
  claim every number in result { @ledger.floor.has(number) }
  claim every number, fluff in @ledger.floor { result.has(number) == (fluff.clump.size() >= 20) }

  var found = List<Number>()
  for number, body in @bodies {
    invariant every other: Number {
      found.has(other)
        == (@bodies.has(other) and not _rest.has(other) and @bodies[other].is_bunny())
    }

    if body.is_bunny() { found.push(number) }
  }

  found
}

// The nearest clump that's under a place, or nearly so.
pub fn Litter.clump_at(self, at: Vec2) -> Number? {
  var nearest: Number? = none, least: F32 = 16
  for number, body in @bodies {
    outside = (body.at - at).length() - body.radius
    if body.curls.size > 1 and outside < least { (nearest, least) = (number, outside) }
  }

  nearest
}

// ## Motion

pub fn Litter.set_places(edit self, place_of: fn(Body) -> Vec2) {
  for _, edit body in @bodies { body.at = place_of(body) }
}

pub fn Litter.set_velocities(edit self, velocity_of: fn(Body, Fluff) -> Vec2) {
  for number, edit body in @bodies { body.velocity = velocity_of(body, @ledger.floor[number]) }
}

pub fn Litter.wind_up(edit self, amount: F32) {
  for number, edit body in @bodies {
    fluff = @ledger.floor[number]
    body.wind_up(fluff.clump, fluff.charge, amount)
  }
}

// Bunnies that meet gently nudge each other apart.
fn Litter.jostle(edit self, seconds: F32) {
  bunnies = @bunnies()
  for one in bunnies {
    for other in bunnies {
      away = @bodies[one].at - @bodies[other].at
      overlap = @bodies[one].radius + @bodies[other].radius - away.length()
      if overlap > 0 {
        @bodies[one].velocity += away.normalize_or_zero() * (overlap * 14 * seconds)
      }
    }
  }
}

// The walls and the fringe keep everything in, unless it `is_let_through`.
pub fn Litter.step(
  edit self,
  room: Room,
  air: Air,
  seconds: F32,
  is_let_through: fn(Number, Body) -> Bool,
) {
  claim identical(@ledger, old @ledger)

  @jostle(seconds)
  for number, edit body in @bodies {
    clump = @ledger.floor[number].clump
    body.blow(clump, air.velocity_at(body.at), seconds)
    body.travel(clump, seconds)
    if not is_let_through(number, body) { body.keep_in(room, seconds) }
  }
}
