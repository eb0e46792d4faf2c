// A clump's history in words, as the nested rows of a tree view.
import extra/tree_view { Item }
import ../rules/clump { Arrival, Clump }
import ../rules/fiber { Fiber, Kind }
import ./names { name_of }
import ./tree { Span }

// How many fibers there are of each kind that there's any of, with the commonest first.
pub fn tally(fibers: [Fiber]) -> List<(Kind, Int)> {
  counts = Kind.all.map(kind => (kind, fibers.count(fiber => fiber.kind == kind)))
  counts.filter(((_, count)) => count > 0).sorted_by(((_, count)) => -count)
}

// The seed comes first, and then each thing that joined it. `start` is where this clump's fibers
// begin among those of the whole exhibit.
pub fn rows(clump: Clump, start: Size = 0) -> List<Item> {
  seed = Item {
    id: id_of(Span { start, size: 1 }),
    label: clump.seed.kind.label,
    detail: "began it",
  }

  // `run` has the rows since the last bunny, whose fibers begin at `run_start`.
  var found: List<Item> = [seed], next = start + 1, run = List<Item>(), run_start = next
  for arrival in clump.arrivals {
    guest = arrival.clump
    row = Item {
      id: id_of(Span { start: next, size: guest.size() }),
      label: label_of(guest),
      detail: detail_of(arrival),
      children: if guest.is_loose() { [] } else { rows(guest, next) },
    }

    if guest.is_bunny() {
      found.append(folded(replace(edit run, []), Span { start: run_start, size: next - run_start }))
      found.push(row)
      run_start = next + guest.size()
    } else {
      run.push(row)
    }

    next += guest.size()
  }

  if not clump.arrivals.any(arrival => arrival.clump.is_bunny()) { return found + run }
  found + folded(run, Span { start: run_start, size: next - run_start })
}

// Two or more small arrivals go under one row, so that the bunnies among them can be counted.
fn folded(take run: List<Item>, span: Span) -> List<Item> {
  if run.size < 2 { return run }
  label = "{run.size.with_commas()} bits of fluff, {span.size.with_commas()} fibers"
  [Item { id: id_of(span), label, children: run }]
}

fn label_of(clump: Clump) -> Text {
  if clump.is_loose() { return clump.seed.kind.label }
  if not clump.is_bunny() { return "tuft of {clump.size()}" }
  "{name_of(clump)}, {clump.size().with_commas()}"
}

fn detail_of(arrival: Arrival) -> Text {
  snag = arrival.snag
  how = if arrival.clump.fibers.has(snag.hook) {
    "caught on {snag.caught.kind.label}"
  } else {
    "snagged by {snag.hook.kind.label}"
  }

  if snag.second == 0 {
    how
  } else {
    "{how} at {snag.second / 60}:{(snag.second % 60).zero_pad(2)}"
  }
}

pub fn id_of(span: Span) -> Text { "{span.start}+{span.size}" }

pub fn span_of(id: Str) -> Span? {
  (start, some(size)) = id.cut('+') else return none
  Span { start: try Size.of(try start.to_int()), size: try Size.of(try size.to_int()) }
}
