import ./fiber { Kind }
import ./helpers { joined_by, made_of, snag_between, tied }
import ./snag { Spot }

fn loose(id: Size, kind: Kind) -> Clump { Clump(Fiber { id, kind }) }

test "a snag needs a hook, a touch, and a fiber on each side" {
  (hair, lint) = (Fiber { id: 0, kind: :hair }, Fiber { id: 1, kind: :lint })
  expect snag_between(hair, lint, caught_at: Spot { x: 6, y: 0 }).holds([hair], [lint])
  expect snag_between(hair, lint, caught_at: Spot { x: -4, y: 4 }).holds([lint], [hair])
  expect not snag_between(hair, lint, caught_at: Spot { x: 5, y: 4 }).holds([hair], [lint])
  expect not snag_between(lint, hair).holds([hair], [lint])
  expect not snag_between(hair, lint).holds([hair, lint], [])
}

test "a clump comes apart into the pieces that joined it, the latest first" {
  tuft = tied(loose(1, :red_wool), loose(2, :crumb))
  var bunny = tied(tied(loose(0, :hair), tuft), loose(3, :lint))
  expect bunny.fibers.map(fiber => fiber.id) == [0, 1, 2, 3]
  expect (bunny.weight, bunny.bulk) == (18, 26)

  expect bunny.pick() == loose(3, :lint)
  expect bunny.pick() == tuft
  expect bunny.pick() is none
  expect bunny == loose(0, :hair)
}

fn seeds(clumps: [Clump]) -> List<Int> { clumps.map(clump => clump.seed.id) }

test "a plucked piece comes off whole, and the rest is as if it had never joined" {
  (host, tuft) = (made_of([(:hair, 3)]), made_of([(:red_wool, 1), (:lint, 1)], first_id: 3))
  crumb = loose(5, :crumb)
  snag = snag_between(host.seed, crumb.seed, second: 40)
  bunny = tied(tied(host, tuft), crumb, snag: snag)
  expect bunny.plucking(2) == Plucking { rest: tied(host, crumb, snag: snag), pieces: [tuft] }
}

test "what hangs on a plucked piece comes off too, whichever has the hook, and so on in turn" {
  [hair, lint, wool, fur, crumb] = List.filled_by(5, id => Fiber {
    id,
    kind: [Kind.hair, :lint, :red_wool, :fur, :crumb][id],
  }) else panic("there are five")

  var bunny = Clump(hair)
  for (guest, hook, caught) in [
    (lint, hair, lint),
    (wool, wool, lint),
    (fur, hair, fur),
    (crumb, wool, crumb),
  ] {
    bunny = tied(bunny, Clump(guest), snag: snag_between(hook, caught))
  }

  expect List.filled_by(4, k => seeds(bunny.plucking(k).pieces)) == [[1, 2, 4], [2, 4], [3], [4]]
  expect bunny.plucking(0).rest == tied(Clump(hair), Clump(fur))
}

test "so does a later piece that would be larger than its host, but not one that's as large" {
  bunny = joined_by(made_of([(:hair, 20)]), [20, 19, 38, 1])
  expect seeds(bunny.plucking(0).pieces) == [1, 20]
  expect bunny.plucking(0).rest.arrivals == bunny.arrivals[1..19] + bunny.arrivals[20..]
}
