import shading { vec2 }

fn Visit.largest(self) -> Number { @world.litter.largest() else panic("there's a bunny") }

// Presses on the largest bunny, moves this far, and lets go.
fn Visit.press_on_largest(edit self, moved: F32) {
  at = @world.litter.bodies[@largest()].at
  @handle(:touch(:press(@world.room.to_window(at))))
  @handle(:touch(:move(@world.room.to_window(at + vec2(moved, 0)))))
  @handle(:touch(:release))
}

test "a tap lifts a bunny out and a drag doesn't, and the world waits until it's put back whole" {
  var visit = Visit(1.6)
  visit.press_on_largest(30)
  expect visit.exhibit is none

  ledger = copy visit.world.litter.ledger
  visit.press_on_largest(2)
  expect visit.exhibit?.clump == ledger.floor[visit.largest()].clump
  for _ in 0..400 { visit.step() }
  expect visit.exhibit is some(shown) and shown.flown.all(progress => progress == 1)

  visit.handle(:put_back)
  expect visit.exhibit is none and visit.world.litter.ledger == ledger
}

test "the pieces that were shown coming off are the ones left on the floor" {
  var visit = Visit(1.6)
  number = visit.largest()
  (before, things) = (copy visit.world.litter.clump(number), visit.world.litter.bodies.size)
  visit.handle(:lift_largest)
  visit.handle(:set_picked(3))
  for _ in 0..400 { visit.step() }
  kept = before.arrivals.size - 3
  expect visit.exhibit?.flown == List.filled(kept, F32(0)) + [1, 1, 1]

  visit.handle(:leave_in_pieces)
  expect visit.world.litter.clump(number).arrivals == before.arrivals[..kept]
  expect visit.world.litter.bodies.size == things + 3
}
