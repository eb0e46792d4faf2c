import shading { vec2 }
import ./history/names { name_of }
import ./motion/helpers { second_prize, third_prize }
import ./report { Report }
import ./rules/judging { Ribbon }
import ./world { plant }

pub fn fill(edit visit: Visit, fibers: Int) { world.fill(edit visit.world, fibers) }

fn Visit.leader(self) -> Number { @world.litter.leader() else panic("there's a bunny") }

// Presses on the largest bunny, moves this far, and lets go.
fn Visit.press_on_leader(edit self, moved: F32) {
  at = @world.litter.bodies[@leader()].at
  @handle(:touch(:press(@world.room.to_window(at))))
  @handle(:touch(:move(@world.room.to_window(at + vec2(moved, 0)))))
  @handle(:touch(:release))
}

test "a tap lifts a bunny out and a drag doesn't, and the world waits until it's put back whole" {
  var visit = Visit(1.6)
  visit.press_on_leader(30)
  expect visit.exhibit is none

  ledger = copy visit.world.litter.ledger
  visit.press_on_leader(2)
  expect visit.exhibit?.clump == ledger.floor[visit.leader()].clump
  for _ in 0..400 { visit.step() }
  expect visit.exhibit is some(shown) and shown.flown.all(progress => progress == 1)

  visit.handle(:put_back)
  expect visit.exhibit is none and visit.world.litter.ledger == ledger
}

test "the pieces that were shown coming off are the ones left on the floor" {
  var visit = Visit(1.6)
  number = visit.leader()
  (before, things) = (copy visit.world.litter.clump(number), visit.world.litter.bodies.size)
  visit.handle(:lift_leader)
  visit.handle(:set_picked(3))
  for _ in 0..400 { visit.step() }
  kept = before.arrivals.size - 3
  expect visit.exhibit?.flown == List.filled(kept, F32(0)) + [1, 1, 1]

  visit.handle(:leave_in_pieces)
  expect visit.world.litter.clump(number).arrivals == before.arrivals[..kept]
  expect visit.world.litter.bodies.size == things + 3
}

// The panel appears at once, so the second click lands on whichever button now covers the bunny.
test "a double click on a bunny doesn't leave it in pieces" {
  var visit = Visit(1.6)
  ledger = copy visit.world.litter.ledger
  visit.press_on_leader(0)
  for _ in 0..15 { visit.step() }
  visit.handle(:leave_in_pieces)
  expect visit.exhibit is not none and visit.world.litter.ledger.floor.size == ledger.floor.size
}

test "looking at a bunny from the keyboard counts as playing, but doesn't open the gap" {
  var visit = Visit(1.6)
  expect not visit.world.hand.is_playing()
  visit.handle(:lift_leader)
  visit.handle(:put_back)
  visit.step()
  expect visit.world.hand.is_playing() and not visit.world.hand.is_steering()
}

// Sweeps the pointer up through the gap until something goes on show.
fn Visit.sweep_out(edit self) {
  for k in 0..600 {
    if @exhibit is not none { return }
    at = vec2(720, 260 - F32(k % 40) * 10)
    @handle(
      :touch(
        if k % 40 == 0 {
          :press(@world.room.to_window(at))
        } else {
          :move(@world.room.to_window(at))
        }
      )
    )
    @step()
  }
}

// The seed's id, the ribbon and the size of what's on show.
fn Visit.on_show(self) -> (Size, Ribbon?, Size) {
  shown = @exhibit else panic("something is on show")
  expect shown.body.curls.size == shown.clump.size()
  (shown.clump.seed.id, shown.ribbon, shown.clump.size())
}

test "each of two prizes is shown when it's won, and again when it's asked for" {
  var visit = Visit(1.6), shows = List<(Size, Ribbon?, Size)>()
  for (recipe, ribbon) in [(third_prize[..], Ribbon.third), (second_prize[..], Ribbon.second)] {
    number = plant(edit visit.world, recipe, vec2(720, 120))
    seed = visit.world.litter.clump(number).seed.id
    visit.sweep_out()
    expect (visit.on_show().0, visit.on_show().1) == (seed, ribbon)
    shows.push(visit.on_show())

    // A specimen is never left in pieces.
    for _ in 0..60 { visit.step() }
    visit.handle(:leave_in_pieces)
  }

  expect Report.of(visit.world).prizes.map(prize => prize.ribbon) == [:third, :second]
  for k in [1, 0, 1] {
    visit.handle(:show_prize(k))
    expect visit.on_show() == shows[k]
    expect Report.of(visit.world).prizes[k].name
      == name_of(visit.world.litter.ledger.shelf[k].clump)
    visit.handle(:put_back)
  }

  expect visit.exhibits_opened == 5
}

test "two prizes that reach the gap together are shown one after the other" {
  var visit = Visit(1.6), ribbons = List<Ribbon?>()
  visit.handle(:touch(:press(vec2(0.1, 0.9))))
  visit.handle(:touch(:move(vec2(0.2, 0.9))))
  _ = plant(edit visit.world, third_prize, vec2(600, -20))
  _ = plant(edit visit.world, second_prize, vec2(840, -20))
  for _ in 0..2 {
    visit.step()
    ribbons.push(visit.exhibit?.ribbon)
    visit.handle(:put_back)
  }

  expect ribbons.sorted_by(ribbon => ribbon?.fibers else 0) == [:third, :second]
}
