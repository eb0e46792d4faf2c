import ../rules/clump { Clump }
import ../rules/fiber { Fiber, Kind }
import ../rules/snag { Snag, Spot }

// Each step adds a loose fiber to a heap, and then joins the top two clumps up to so many times.
pub type Joins = List<(Kind, Times)> where 1 <= it.size <= 60
pub type Times = Int where 0 <= it <= 2

// The heap starts with a hair, and what's left of it is joined at the end.
pub fn grown(joins: [(Kind, Times)]) -> Clump {
  var heap: List<Clump> = [Clump(Fiber { id: 0, kind: :hair })]
  for k, (kind, times) in joins {
    heap.push(Clump(Fiber { id: k + 1, kind }))
    for _ in 0..times {
      if heap.size > 1 { join_to_top(edit heap, heap.size - 2) }
    }
  }

  while heap.size > 1 { join_to_top(edit heap, 0) }
  heap[0]
}

// Nothing happens if neither clump has a hook.
fn join_to_top(edit heap: List<Clump>, k: Int) {
  (one, other) = (copy heap[k], copy heap[heap.size - 1])
  hook = (one.fibers + other.fibers).first_where(fiber => fiber.kind.is_hooked) else return
  caught = if one.fibers.has(hook) { other.seed } else { one.seed }
  spot = Spot { x: 0, y: 0 }
  snag = Snag { hook, hook_at: spot, caught, caught_at: spot, second: 0 }
  var (host, guest) = if one.size() >= other.size() { (one, other) } else { (other, one) }
  if snag.holds(host.fibers, guest.fibers) { host.absorb(guest, snag) }
  heap[k] = host
  heap.truncate(heap.size - 1)
}

// It has 2,600 fibers, in tufts of several sizes.
pub fn largest() -> Clump {
  grown(List.filled_by(2599, k => (Kind.all[k % 10], Times(if k % 7 < 2 { 0 } else { 1 + k % 2 }))))
}
