import ./fiber { Kind }
import ./snag { Spot }

fn loose(id: Size, kind: Kind) -> Clump { Clump(Fiber { id, kind }) }

fn snag_between(hook: Fiber, caught: Fiber, across: i32 = 0, down: i32 = 0) -> Snag {
  Snag {
    hook,
    hook_at: Spot { x: 0, y: 0 },
    caught,
    caught_at: Spot { x: across, y: down },
    second: 0,
  }
}

fn tangle(take host: Clump, take guest: Clump) -> Clump {
  snag = snag_between(host.seed, guest.seed)
  if snag.holds(host.fibers, guest.fibers) { host.absorb(guest, snag) }
  host
}

test "a snag needs a hook, a touch, and a fiber on each side" {
  (hair, lint) = (Fiber { id: 0, kind: :hair }, Fiber { id: 1, kind: :lint })
  expect snag_between(hair, lint, across: 6).holds([hair], [lint])
  expect snag_between(hair, lint, across: -4, down: 4).holds([lint], [hair])
  expect not snag_between(hair, lint, across: 5, down: 4).holds([hair], [lint])
  expect not snag_between(lint, hair).holds([hair], [lint])
  expect not snag_between(hair, lint).holds([hair, lint], [])
}

test "a clump comes apart into the pieces that joined it, the latest first" {
  tuft = tangle(loose(1, :red_wool), loose(2, :crumb))
  var bunny = tangle(tangle(loose(0, :hair), tuft), loose(3, :lint))
  expect bunny.fibers.map(fiber => fiber.id) == [0, 1, 2, 3]
  expect (bunny.weight, bunny.bulk) == (18, 26)

  expect bunny.pick() == loose(3, :lint)
  expect bunny.pick() == tuft
  expect bunny.pick() is none
  expect bunny == loose(0, :hair)
}
