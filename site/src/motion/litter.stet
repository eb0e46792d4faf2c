// All the fluff on the floor. Each change goes through the ledger first, and the bodies follow it.
import shading { Vec2 }
import ../room { Room }
import ../rules/clump { Clump }
import ../rules/fiber { Dye, Kind }
import ../rules/judging
import ../rules/ledger { Ledger, Number }
import ../rules/snag { Snag }
import ./air { Air }
import ./body { Body }

// There's a body for each number on the ledger's floor, and one in `shelved` for each specimen.
pub data Litter {
  ledger: Ledger = Ledger(),
  bodies: Map<Number, Body> = Map(),
  shelved: List<Body> = [],
}

pub fn Litter.drop(edit self, kind: Kind, at: Vec2, velocity: Vec2 = Vec2.zero()) {
  @lay(@ledger.admit(kind), at, velocity)
}

pub fn Litter.shed(edit self, dye: Dye, at: Vec2, velocity: Vec2 = Vec2.zero()) -> Number? {
  number = try @ledger.shed(dye)
  @lay(number, at, velocity)
  number
}

fn Litter.lay(edit self, number: Number, at: Vec2, velocity: Vec2) {
  @bodies[number] = Body { ..Body.loose(@clump(number), at), velocity }
}

// The smaller of the two becomes part of the larger, if the snag holds.
pub fn Litter.join(edit self, one: Number, other: Number, snag: Snag) {
  is_larger = @clump(one).size() >= @clump(other).size()
  (host, guest) = if is_larger { (one, other) } else { (other, one) }
  guest_weight = @clump(guest).weight
  if not @ledger.join(host, guest, snag) { return }
  joining = @bodies.swap_remove(guest) else panic("all fluff has a body")
  clump = @ledger.floor[host].clump
  @bodies[host].absorb(joining, clump, F32(guest_weight) / F32(clump.weight))
}

// Picks the last few things that joined a clump off it, and returns their numbers.
pub fn Litter.pick_apart(edit self, number: Number, count: Int) -> List<Number> {
  var pieces = List<Number>()
  while pieces.size < count and @ledger.pick(number) is some(piece) {
    leaving = @bodies[number].give_up(@ledger.floor[piece].clump)
    @bodies[piece] = leaving
    @share_charge(number, piece)
    pieces.push(piece)
  }

  @bodies[number].ribbon = judging.award(@ledger.floor[number].clump)
  if @clump(number).is_loose() { @lay(number, @bodies[number].at, Vec2.zero()) }
  pieces
}

fn Litter.share_charge(edit self, rest: Number, piece: Number) {
  (kept, taken) = (@clump(rest).size(), @clump(piece).size())
  @ledger.conduct(
    :fluff(rest),
    :fluff(piece),
    @ledger.charge(:fluff(rest)) * taken / (kept + taken),
  )
}

// Undoes a bunny's whole history, apart from the smallest tufts.
pub fn Litter.burst(edit self, number: Number) {
  for piece in @pick_apart(number, @clump(number).arrivals.size) {
    if @clump(piece).size() > 8 { @burst(piece) }
  }
}

pub fn Litter.clump(self, number: Number) -> read Clump { @ledger.floor[number].clump }

pub fn Litter.bunnies(self) -> List<Number> {
  var found = List<Number>()
  for number, body in @bodies {
    if body.is_bunny() { found.push(number) }
  }

  found
}

// The nearest clump that's under a place, or nearly so.
pub fn Litter.clump_at(self, at: Vec2) -> Number? {
  var nearest: Number? = none, least: F32 = 16
  for number, body in @bodies {
    outside = (body.at - at).length() - body.radius
    if body.curls.size > 1 and outside < least { (nearest, least) = (number, outside) }
  }

  nearest
}

// The bunny with the best ribbon, or else the largest.
pub fn Litter.leader(self) -> Number? {
  @bunnies().max_by(number => (@bodies[number].ribbon?.fibers else 0, @clump(number).size()))
}

pub fn Litter.wind_up(edit self, amount: F32) {
  for number, edit body in @bodies {
    fluff = @ledger.floor[number]
    body.wind_up(fluff.clump, fluff.charge, amount)
  }
}

// Bunnies that meet gently nudge each other apart.
fn Litter.jostle(edit self, seconds: F32) {
  bunnies = @bunnies()
  for one in bunnies {
    for other in bunnies {
      away = @bodies[one].at - @bodies[other].at
      overlap = @bodies[one].radius + @bodies[other].radius - away.length()
      if overlap > 0 {
        @bodies[one].velocity += away.normalize_or_zero() * (overlap * 14 * seconds)
      }
    }
  }
}

// Puts on the shelf a prize specimen that has crossed the line of the fringe, if one has.
fn Litter.roll_out(edit self, room: Room) {
  number = @bunnies()
      .first_where(bunny => @bodies[bunny].can_leave(room) and @bodies[bunny].at.y < 0)
    else return
  if not @ledger.shelve(number) { return }
  @shelved.push(@bodies.swap_remove(number) else panic("all fluff has a body"))
}

// The gap is only open while the viewer is steering, so that a stray breeze wins no prizes.
pub fn Litter.step(edit self, room: Room, air: Air, seconds: F32, is_gap_open: Bool = false) {
  @jostle(seconds)
  for number, edit body in @bodies {
    clump = @ledger.floor[number].clump
    body.blow(clump, air.velocity_at(body.at), seconds)
    body.travel(clump, seconds)
    is_leaving = is_gap_open and body.can_leave(room) and body.at.y < body.radius + 20
    if not is_leaving { body.keep_in(room, seconds) }
  }

  if is_gap_open { @roll_out(room) }
}
