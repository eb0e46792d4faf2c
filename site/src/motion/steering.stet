// Which bunnies the viewer is steering. The gap lets out no others, so that a stray draft wins no
// prizes.
import ../rules/ledger { Number }
import ./body { Body }
import ./hand { Hand }

// This is four seconds, which is time enough to coast the last stretch.
const lasting_steps = 240

// In millimeters from a bunny's edge. That's as far as the hand's broadest draft reaches.
const reach: F32 = 200.0

// `steps_left` says how much longer each bunny counts as steered.
pub type Steering { steps_left: Map<Number, Int> = Map() }

pub fn Steering.new() -> Steering { Steering {} }

pub fn Steering.bunnies(self) -> List<Number> { @steps_left.keys() }

pub spec fn Steering.has(self, number: Number) -> Bool { @steps_left.has(number) }

pub spec fn Steering.is_idle(self) -> Bool {
  every number: Number { not @has(number) }
}

pub fn Steering.step(edit self, hand: Hand, bodies: Map<Number, Body>) {
  // A bunny is steered for 240 steps after the hand has moved near it, and for no other reason.
  claim every number: Number {
    is_near = bodies.get(number) is some(body)
      and body.is_bunny()
      and (body.at - hand.at).length() - body.radius <= 200
    @steps_left.get(number)
      == (if hand.is_moving() and is_near {
        some(240)
      } else if (old @steps_left).get(number) is some(left) and left > 1 {
        some(left - 1)
      } else {
        none
      })
  }

  for _, edit left in @steps_left { left -= 1 }
  @steps_left.retain((_, left) => left > 0)
  if not hand.is_moving() { return }
  for number, body in bodies {
    if body.is_bunny() and (body.at - hand.at).length() - body.radius <= reach {
      @steps_left[number] = lasting_steps
    }
  }
}
