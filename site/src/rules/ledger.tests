import shading { Vec2 }
import ../motion/helpers as floors { roll }
import ../motion/litter { Litter }
import ./helpers { snag_between }
import ./snag { Spot }

// Has the seed of one thing hook the seed of another, from this many millimeters away.
fn Ledger.hook(edit self, host: Number, guest: Number, apart: i32 = 0) -> Bool {
  (hook, caught) = (@floor[host].clump.seed, @floor[guest].clump.seed)
  @join(host, guest, snag_between(hook, caught, caught_at: Spot { x: apart, y: 0 }))
}

test "a hair snags the lint that it touches, and the lint can be picked off again" {
  var ledger = Ledger()
  (hair, lint) = (ledger.admit(:hair), ledger.admit(:lint))
  expect not ledger.hook(hair, lint, apart: 7)
  expect ledger.hook(hair, lint)
  expect (ledger.floor.size, ledger.fibers_on_floor()) == (1, 2)

  piece = ledger.pick(hair) else panic("the lint is there to pick")
  expect ledger.floor[piece].clump.fibers == [Fiber { id: 1, kind: :lint }]
  expect ledger.pick(hair) is none
}

test "things with no hook never join" (one: Kind, other: Kind) {
  var ledger = Ledger()
  (first, second) = (ledger.admit(one), ledger.admit(other))
  expect ledger.hook(first, second) == (one is not :fur | :lint | :crumb)
}

test "a sock sheds its own color until it has nothing left" {
  var ledger = Ledger()
  ledger.admit_sock(:blue)
  expect ledger.shed(:red) is none
  while ledger.shed(:blue) is some(number) {
    expect ledger.floor[number].clump.seed.kind == :blue_wool
  }

  expect ledger.fibers_on_floor() == 160
}

test "rubbing makes equal and opposite charges" {
  var ledger = Ledger()
  ledger.rub(:red, :hand, 30)
  ledger.rub(:blue, :ferret, 4)
  expect (ledger.charge(:sock(:red)), ledger.charge(:hand)) == (30, -30)
  expect (ledger.charge(:sock(:blue)), ledger.charge(:ferret)) == (-4, 4)
}

test "clumps pool their charges when they join" {
  var ledger = Ledger()
  (hair, lint) = (ledger.admit(:hair), ledger.admit(:lint))
  ledger.conduct(:ground, :fluff(hair), 5)
  ledger.conduct(:hand, :fluff(lint), -2)
  expect ledger.hook(hair, lint)
  expect (ledger.charge(:fluff(hair)), ledger.charge(:ground), ledger.charge(:hand)) == (3, -5, 2)
}

test "only a prize specimen goes on the shelf, and its charge stays behind" {
  var litter = Litter()
  drab = roll(edit litter, [(:hair, 401)], Vec2.zero())
  prize =
    roll(edit litter, [(:hair, 1), (:lint, 260), (:red_wool, 30), (:blue_wool, 30)], Vec2.zero())
  var ledger = copy litter.ledger
  ledger.conduct(:hand, :fluff(prize), 9)
  expect not ledger.shelve(drab) and ledger.shelve(prize)
  expect ledger.shelf.map(specimen => (specimen.clump.size(), specimen.awards.ribbon))
    == [(321, :third)]
  expect (ledger.fibers_on_floor(), ledger.charge(:ground)) == (401, 9)
}

test "a rosette is enough for the shelf" {
  var litter = Litter()
  airy = roll(edit litter, [(:hair, 1), (:lint, 400)], Vec2.zero())
  var ledger = copy litter.ledger
  expect ledger.shelve(airy) and ledger.shelf[0].awards == Awards { rosettes: [:featherweight] }
}
