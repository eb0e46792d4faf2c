// Where the socks lie, and what rubbing does to them. The ledger has their fibers and their charge.
import random { Rng }
import shading { Vec2, direction, vec2 }
import ../rules/fiber { Dye }
import ../rules/ledger { Holder }
import ./gathering { any_point, crowded }
import ./litter { Litter, most_fibers }

// A sock gives up one fiber and takes some charge for each stretch of rubbing, in millimeters.
const rub_length: F32 = 55.0
const charge_per_rub = 12
const charge_per_fiber = 3

// The floor has to have room for what a sock sheds, and the ferret leaves some of that for the
// viewer.
const most_fibers_for_ferret = crowded + 150

// In its own frame, a sock is a line from its cuff to its heel and on to its toe, of this radius.
pub const cuff = vec2(-112, -14)
pub const heel = vec2(34, -14)
pub const toe = vec2(88, 58)
pub const thickness: F32 = 36.0

// `ruffle` fades from 1.0 after it has been rubbed, and `rubbed` is the rubbing that's yet to
// count.
pub data Sock { dye: Dye, at: Vec2, angle: F32, ruffle: F32 = 0, rubbed: F32 = 0 }

pub fn Sock.place_of(self, own: Vec2) -> Vec2 { @at + own.rotate(direction(@angle)) }

pub fn Sock.covers(self, at: Vec2) -> Bool {
  to_leg = distance_to_line(at, @place_of(cuff), @place_of(heel))
  min(to_leg, distance_to_line(at, @place_of(heel), @place_of(toe))) < thickness + 8
}

pub fn distance_to_line(at: Vec2, from: Vec2, to: Vec2) -> F32 {
  along = ((at - from).dot(to - from) / max((to - from).length_squared(), 0.001)).clamp(0, 1)
  (at - from.mix(to, along)).length()
}

// A sock stays put under small strokes, and trails after a grip that goes further than `slack`.
pub fn Sock.drag(edit self, grip: Vec2, slack: F32) {
  offset = grip - @at
  if offset.length() <= slack { return }
  pull = offset * (1 - slack / offset.length()) * 0.3
  @at += pull
  @angle += direction(@angle).cross(pull) * -0.004
}

// Pulls a sock along by its cuff, so that the rest of it swings around behind and toward `aside`.
pub fn Sock.trail_from(edit self, grip: Vec2, aside: Vec2) {
  held = @place_of(cuff).mix(grip, 0.35)
  trailing = @place_of(vec2(60, cuff.y)) - held + aside * 14
  @angle = trailing.y.atan2(trailing.x)
  @at = held - cuff.rotate(direction(@angle))
}

pub fn Sock.step(edit self, floor_size: Vec2, seconds: F32) {
  @ruffle = max(@ruffle - seconds * 2, 0.0)
  @at = @at.mix(@at.max(vec2(125, 125)).min(floor_size - 115), seconds * 4)
}

// Rubs a sock over this distance, at a place. Each fiber that comes off takes a little of the
// sock's charge with it, and so is pushed away from the sock and drawn to the rubber.
pub fn Sock.rub(
  edit self,
  edit litter: Litter,
  rubber: Holder,
  at: Vec2,
  distance: F32,
  edit rng: Rng,
) {
  proved require rubber is :hand | :ferret
  spec limit = if rubber == :hand { 2600 } else { 1850 }
  claim litter.ledger.load() <= max((old litter).ledger.load(), limit)
  claim litter.ledger.keeps_clumps_of((old litter).ledger, but: none)

  @ruffle = min(@ruffle + distance / 60, 1.0)
  @rubbed += distance
  while @rubbed >= rub_length {
    // The prover can find this one itself, but only after a long search.
    invariant litter.ledger.keeps_clumps_of((old litter).ledger, but: none)
    invariant litter.ledger.load() <= max((old litter).ledger.load(), limit)

    @rubbed -= rub_length
    if litter.ledger.sock(@dye).fibers.is_empty() { continue }
    litter.rub(@dye, rubber, charge_per_rub)
    room_for = if rubber == :hand { most_fibers } else { most_fibers_for_ferret }
    if litter.ledger.fibers_on_floor() >= room_for { continue }
    toss = any_point(edit rng) - 0.5
    number = litter.shed(@dye, at.mix(@at, 0.4) + toss * 70, toss * 1100) else continue
    litter.conduct(:sock(@dye), :fluff(number), @dye.polarity * charge_per_fiber)
  }
}
