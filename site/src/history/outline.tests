import ../rules/snag { Snag, Spot }
import ./helpers { Joins, grown, largest }

// `hook` and `caught` are the fibers that meet, at this second.
fn joined(take host: Clump, guest: Clump, hook: Fiber, caught: Fiber, second: Size) -> Clump {
  spot = Spot { x: 0, y: 0 }
  snag = Snag { hook, hook_at: spot, caught, caught_at: spot, second }
  if snag.holds(host.fibers, guest.fibers) { host.absorb(guest, snag) }
  host
}

fn lines(items: [Item]) -> List<Text> {
  items.flat_map(
    item => ["{item.id} {item.label}: {item.detail}"] + lines(item.children).map(line => "  {line}")
  )
}

test "the rows say what joined, how and when, and each names its own fibers" {
  [hair, lint, wool, fur] = [Kind.hair, :lint, :red_wool, :fur].map(kind => Fiber {
    id: Int(kind),
    kind,
  }) else panic("there are four")

  tuft = joined(Clump(wool), Clump(fur), wool, fur, 7)
  bunny = joined(joined(Clump(hair), Clump(lint), hair, lint, 0), tuft, wool, lint, 125)
  expect lines(rows(bunny)) == [
    "0+1 hair: began it",
    "1+1 lint: snagged by hair",
    "2+2 tuft of 2: caught on lint at 2:05",
    "  2+1 red wool: began it",
    "  3+1 ferret fur: snagged by red wool at 0:07",
  ]
  expect tally([hair, lint, lint]) == [(:lint, 2), (:hair, 1)]
}

test "a row's id gives back its fibers" (span: Span) { expect span_of(id_of(span)) == span }

// `all` is the whole exhibit's fibers, which the rows' ids point into.
fn expect_true_rows(items: [Item], clump: Clump, all: [Fiber]) {
  parts = [Clump(clump.seed)] + clump.arrivals.map(arrival => arrival.clump)
  expect items.size == parts.size
  for k, part in parts {
    span = span_of(items[k].id) else panic("an id is a span")
    expect all[span.start..span.start + span.size] == part.fibers
    if part.is_loose() {
      expect items[k].label == part.seed.kind.label and items[k].children.is_empty()
    } else {
      expect items[k].label.words().list().last() == part.size().with_commas()[..]
      expect_true_rows(items[k].children, part, all)
    }
  }
}

fn expect_a_true_outline(clump: Clump) {
  expect_true_rows(rows(clump), clump, clump.fibers)
  listed = tally(clump.fibers).flat_map(((kind, count)) => List.filled(count, Int(kind)))
  expect listed.sorted() == clump.fibers.map(fiber => Int(fiber.kind)).sorted()
}

test "the rows and the contents match any history, at every depth" (joins: Joins) {
  expect_a_true_outline(grown(joins))
}

test "they match for a bunny of all that the floor can hold" { expect_a_true_outline(largest()) }
