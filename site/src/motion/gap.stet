// What goes out through the gap in the fringe. steering.stet says which bunnies are `steered`.
import ../room { Room, gap_radius }
import ../rules/ledger { Number }
import ./body { Body }
import ./litter { Litter }

// The fringe begins to push fluff back when its edge is this many millimeters away.
const fringe_reach: F32 = 20.0

// The gap opens for a bunny that holds an award, has reached the gap, and is being steered.
pub fn is_open_to(number: Number, body: Body, room: Room, steered: [Number]) -> Bool {
  not body.awards.is_empty()
    and (body.at.x - room.gap().x).abs() < gap_radius
    and body.at.y < body.radius + fringe_reach
    and steered.has(number)
}

// Such a bunny is a prize once its middle has crossed the line of the fringe. Only one goes out in
// a step, so that each can be shown.
pub fn roll_out(edit litter: Litter, room: Room, steered: [Number]) {
  spec before = (old litter).ledger
  claim litter.ledger.shelf == before.shelf or any number in steered {
    before.floor.get(number) is some(fluff)
      and litter.ledger.shelf.size == before.shelf.size + 1
      and litter.ledger.shelf.last()?.clump == fluff.clump
      and not litter.ledger.floor.has(number)
  }

  for number in steered {
    body = litter.bodies.get(number) else continue
    if is_open_to(number, body, room, steered) and body.at.y < 0 { return litter.shelve(number) }
  }
}
