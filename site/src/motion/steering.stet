// Which bunnies the viewer is steering. The gap lets out no others, so that a stray draft wins no
// prizes.
import ../rules/ledger { Number }
import ./body { Body }
import ./hand { Hand }

// This is four seconds, which is time enough to coast the last stretch.
const lasting_steps = 240

// In millimeters from a bunny's edge. That's as far as the hand's broadest draft reaches.
const reach: F32 = 200.0

// `steps_left` says how much longer each bunny counts as steered.
pub type Steering { steps_left: Map<Number, Int> = Map() }

pub fn Steering.new() -> Steering { Steering {} }

pub fn Steering.bunnies(self) -> List<Number> { @steps_left.keys() }

pub fn Steering.step(edit self, hand: Hand, bodies: Map<Number, Body>) {
  for _, edit left in @steps_left { left -= 1 }
  @steps_left.retain((_, left) => left > 0)
  if not hand.is_moving() { return }
  for number, body in bodies {
    if body.is_bunny() and (body.at - hand.at).length() - body.radius <= reach {
      @steps_left[number] = lasting_steps
    }
  }
}
