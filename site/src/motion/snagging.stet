// Finds fibers that touch. This only proposes snags, and the ledger decides whether each one holds.
import shading { Vec2, fract }
import ../room { Room }
import ../rules/fiber { Fiber }
import ../rules/ledger { Number }
import ../rules/snag { Snag, Spot }
import ./litter { Litter }

const cell_size: F32 = 6.0

// A hook has to be dragged across a fiber to catch it, in millimeters a second. Two bunnies have
// few loose ends, and only stick if they tumble together.
const least_speed: F32 = 42.0
const least_speed_for_bunnies: F32 = 130.0

// One point of a fiber, and the piece of fluff that it's in.
data Probe { number: Number, fiber: Fiber, at: Vec2 }

// Tries one point of each fiber. The points change with `round`, so that in a few rounds the whole
// length of each has been tried.
pub fn tangle(edit litter: Litter, room: Room, round: Size) {
  claim litter.ledger.load() == (old litter).ledger.load()

  second = room.time.to_int_clamped(0, 1_000_000_000)
  for (hook, caught) in meetings(probes(litter, round), room.size) {
    if not is_dragged_across(litter, hook.number, caught.number) { continue }
    snag = Snag {
      hook: hook.fiber,
      hook_at: spot(hook.at),
      caught: caught.fiber,
      caught_at: spot(caught.at),
      second,
    }

    litter.join(hook.number, caught.number, snag)
  }
}

fn probes(litter: Litter, round: Size) -> List<Probe> {
  var found = List<Probe>()
  for number, body in litter.bodies {
    if body.shy_seconds > 0 { continue }
    for k, fiber in litter.ledger.floor[number].clump.fibers {
      t = fract(F32((round + fiber.id * 5) % 89) * 0.618) * 2 - 1
      found.push(Probe { number, fiber, at: body.point(k, t) })
    }
  }

  found
}

// Pairs of points that share a cell of the floor, each with a hooked fiber's point first.
fn meetings(points: [Probe], size: Vec2) -> List<(Probe, Probe)> {
  columns = (size.x / cell_size).to_int_clamped(1, 999)
  rows = (size.y / cell_size).to_int_clamped(1, 999)
  var latest = List.filled(columns * rows, i32(-1)), found = List<(Probe, Probe)>()
  for k, probe in points {
    column = (probe.at.x / cell_size).to_int_clamped(0, columns - 1)
    row = (probe.at.y / cell_size).to_int_clamped(0, rows - 1)
    earlier = replace(edit latest[row * columns + column], i32(k))
    if earlier < 0 or points[earlier].number == probe.number { continue }
    if probe.fiber.kind.is_hooked {
      found.push((probe, points[earlier]))
    } else if points[earlier].fiber.kind.is_hooked {
      found.push((points[earlier], probe))
    }
  }

  found
}

// Either may have gone into another clump earlier in this round.
fn is_dragged_across(litter: Litter, hook: Number, caught: Number) -> Bool {
  one = litter.bodies.get(hook) else return false
  other = litter.bodies.get(caught) else return false
  needed = if one.is_bunny() and other.is_bunny() { least_speed_for_bunnies } else { least_speed }
  (one.velocity - other.velocity).length() >= needed
}

fn spot(at: Vec2) -> Spot {
  Spot {
    x: i32(at.x.round().to_int_clamped(-99_999, 99_999)),
    y: i32(at.y.round().to_int_clamped(-99_999, 99_999)),
  }
}
