// What it takes for two clumps to join: a hooked fiber of one has to touch a fiber of the other.
import ./fiber { Fiber }

// Two fibers touch when they're at most this many millimeters apart.
pub const reach = 6

// A place on the floor, in millimeters.
pub data Spot { x: i32, y: i32 }

// The point `hook_at` of one fiber met the point `caught_at` of another, at this second.
pub data Snag { hook: Fiber, hook_at: Spot, caught: Fiber, caught_at: Spot, second: Size }

// Whether this snag can hold two sets of fibers together. The hook may be in either.
pub fn Snag.holds(self, these: [Fiber], those: [Fiber]) -> Bool {
  claim result == ties(self, these, those)

  (across, down) = (Int(@hook_at.x) - @caught_at.x, Int(@hook_at.y) - @caught_at.y)
  if across.abs() > reach or down.abs() > reach { return false }
  if not @hook.kind.is_hooked or across * across + down * down > reach * reach { return false }
  (these.has(@hook) and those.has(@caught)) or (those.has(@hook) and these.has(@caught))
}

// The rule as the claims state it. It spells out the 6 mm, so that a slip in `reach` is caught.
pub spec fn ties(snag: Snag, these: [Fiber], those: [Fiber]) -> Bool {
  across = Int(snag.hook_at.x) - snag.caught_at.x
  down = Int(snag.hook_at.y) - snag.caught_at.y
  snag.hook.kind.is_hooked
    and across * across + down * down <= 6 * 6
    and ((these.has(snag.hook) and those.has(snag.caught))
      or (those.has(snag.hook) and these.has(snag.caught)))
}
