import ../rules/clump { Clump }
import ../rules/fiber { Fiber, Kind }
import ../rules/helpers { snag_between, tied }
import ../rules/ledger { Specimen }
import ../rules/snag { Spot }

// Each step adds a loose fiber to a heap, and then joins the top two clumps up to so many times.
pub type Joins = List<(Kind, Times)> where 1 <= it.size <= 60
pub type Times = Int where 0 <= it <= 2

// The heap starts with a hair, and what's left of it is joined at the end.
pub fn grown(joins: [(Kind, Times)]) -> Clump {
  var heap: List<Clump> = [Clump(Fiber { id: 0, kind: :hair })]
  for k, (kind, times) in joins {
    heap.push(Clump(Fiber { id: k + 1, kind }))
    for _ in 0..times {
      if heap.size > 1 { join_to_top(edit heap, heap.size - 2) }
    }
  }

  while heap.size > 1 { join_to_top(edit heap, 0) }
  heap[0]
}

// Ties the top clump to the one at `k`, by the first hook in either. Nothing happens if there's
// none.
fn join_to_top(edit heap: List<Clump>, k: Int) {
  (one, other) = (copy heap[k], copy heap[heap.size - 1])
  hook = (one.fibers + other.fibers).first_where(fiber => fiber.kind.is_hooked) else return
  caught = if one.fibers.has(hook) { other.seed } else { one.seed }
  (host, guest) = if one.size() >= other.size() { (one, other) } else { (other, one) }
  heap[k] = tied(host, guest, snag: snag_between(hook, caught))
  heap.truncate(heap.size - 1)
}

// It has 2,600 fibers, in tufts of several sizes.
pub fn largest() -> Clump {
  grown(List.filled_by(2599, k => (Kind.all[k % 10], Times(if k % 7 < 2 { 0 } else { 1 + k % 2 }))))
}

// A hair that has caught just enough for a third prize, one fiber a second. Its id gives its name.
pub fn prize(seed_id: Size) -> Specimen {
  var clump = Clump(Fiber { id: seed_id, kind: :hair })
  for k in 1..300 {
    kind: Kind = if k <= 25 { :red_wool } else if k <= 50 { :blue_wool } else { :lint }
    caught = Fiber { id: seed_id + k, kind }
    (hook_at, caught_at) = (Spot { x: i32(k), y: -2 }, Spot { x: i32(k + 3), y: 1 })
    snag = snag_between(clump.seed, caught, second: k, hook_at: hook_at, caught_at: caught_at)
    clump = tied(clump, Clump(caught), snag: snag)
  }

  specimen_of(clump)
}

pub fn prizes(count: Int) -> List<Clump> { List.filled_by(count, k => prize(k).clump) }

pub fn specimen_of(clump: Clump) -> Specimen {
  Specimen.of(clump) else panic("it deserves an award")
}

// Equals join equals, eleven times over, which is as deep as a floor's fibers can go.
pub fn deepest() -> Clump {
  var heap = List<Clump>()
  for id in 0..2048 {
    heap.push(Clump(Fiber { id, kind: Kind.all[4 + id % 6] }))
    while heap.size > 1 and heap[heap.size - 2].size() == heap[heap.size - 1].size() {
      join_to_top(edit heap, heap.size - 2)
    }
  }

  heap[0]
}
