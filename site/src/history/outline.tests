import ../rules/helpers as clumps { snag_between }
import ./helpers { Joins, grown, largest }

fn lines(items: [Item]) -> List<Text> {
  items.flat_map(
    item => ["{item.id} {item.label}: {item.detail}"] + lines(item.children).map(line => "  {line}")
  )
}

test "the rows say what joined, how and when, and each names its own fibers" {
  [hair, lint, wool, fur] = [Kind.hair, :lint, :red_wool, :fur].map(kind => Fiber {
    id: Int(kind),
    kind,
  }) else panic("there are four")

  tuft = clumps.tied(Clump(wool), Clump(fur), snag: snag_between(wool, fur, second: 7))
  bunny = clumps.tied(
    clumps.tied(Clump(hair), Clump(lint)),
    tuft,
    snag: snag_between(wool, lint, second: 125),
  )
  expect lines(rows(bunny)) == [
    "0+1 hair: began it",
    "1+1 lint: snagged by hair",
    "2+2 tuft of 2: caught on lint at 2:05",
    "  2+1 red wool: began it",
    "  3+1 ferret fur: snagged by red wool at 0:07",
  ]
  expect tally([hair, lint, lint]) == [(:lint, 2), (:hair, 1)]
}

test "a row's id gives back its fibers" (span: Span) { expect span_of(id_of(span)) == span }

test "where a bunny joined, each run of smaller arrivals is one row, and otherwise none is" {
  unfolded = clumps.joined_by(clumps.made_of([(:hair, 1), (:fur, 30)]), [5])
  expect rows(unfolded).size == 32

  lint = Clump(Fiber { id: 61, kind: :lint })
  clump = clumps.joined_by(clumps.tied(clumps.joined_by(unfolded, [25]), lint), [20, 1, 1])
  expect clump.arrivals.size == 36
  expect rows(clump).map(row => "{row.id} {row.label}") == [
    "0+1 hair",
    "1+35 31 bits of fluff, 35 fibers",
    "36+25 Lady Whiffle, 25",
    "61+1 lint",
    "62+20 Wee Drift, 20",
    "82+2 2 bits of fluff, 2 fibers",
  ]
  expect lines(rows(clump)[1].children) == lines(rows(unfolded)[1..])

  // It's folded in the same way once it has joined another.
  host = clumps.tied(clumps.made_of([(:hair, 1201)], first_id: 100), clump)
  expect rows(host)[1].label == "1,200 bits of fluff, 1,200 fibers"
  expect rows(host)[2].children.map(row => row.label) == rows(clump).map(row => row.label)
  expect_a_true_outline(host)
}

fn fibers_of(item: Item) -> Span { span_of(item.id) else panic("an id is a span") }

// Checks that just the right rows are folded, and gives them back with every fold opened.
fn opened(items: [Item]) -> List<Item> {
  var found = List<Item>(), shape = ""
  for item in items[1..] {
    span = fibers_of(item)
    if item.label.contains("bits of fluff") {
      run = item.children.map(fibers_of)
      expect run.size >= 2 and run.all(bit => bit.size < 20)
      expect span.start == run[0].start and span.size == run.sum(bit => bit.size)
      expect item.label.replace(",", "") == "{run.size} bits of fluff {span.size} fibers"
      found.extend(item.children)
      shape.add("fold ")
    } else {
      found.push(item)
      shape.add(if span.size >= 20 { "bunny " } else { "bit " })
    }
  }

  if shape.contains("bunny") {
    expect not shape.replace("fold", "bit").contains("bit bit")
  } else {
    expect not shape.contains("fold")
  }

  items[..1] + found
}

// `all` is the whole exhibit's fibers, which the rows' ids point into.
fn expect_true_rows(shown: [Item], clump: Clump, all: [Fiber]) {
  items = opened(shown)
  parts = [Clump(clump.seed)] + clump.arrivals.map(arrival => arrival.clump)
  expect items.size == parts.size
  for k, part in parts {
    span = span_of(items[k].id) else panic("an id is a span")
    expect all[span.start..span.start + span.size] == part.fibers
    if part.is_loose() {
      expect items[k].label == part.seed.kind.label and items[k].children.is_empty()
    } else {
      expect items[k].label.words().list().last() == part.size().with_commas()[..]
      expect_true_rows(items[k].children, part, all)
    }
  }
}

fn flattened(items: [Item]) -> List<Item> {
  items.flat_map(item => [item] + flattened(item.children))
}

// The rows that can be plucked are those of the arrivals, in order, at whatever depth they're
// shown.
fn expect_true_positions(clump: Clump) {
  shown = rows(clump)
  direct = opened(shown)
  expect flattened(shown).filter_map(row => fibers_of(row).position_in(clump).map(k => (k, row.id)))
    == List.filled_by(clump.arrivals.size, k => (Size(k), direct[k + 1].id))
}

fn expect_a_true_outline(clump: Clump) {
  expect_true_rows(rows(clump), clump, clump.fibers)
  expect_true_positions(clump)
  listed = tally(clump.fibers).flat_map(((kind, count)) => List.filled(count, Int(kind)))
  expect listed.sorted() == clump.fibers.map(fiber => Int(fiber.kind)).sorted()
}

test "the rows and the contents match any history, at every depth" (joins: Joins) {
  expect_a_true_outline(grown(joins))
}

type GuestSize = Int where 1 <= it <= 24

test "they match however bunnies and smaller things take turns" (sizes: [GuestSize; 8]) {
  expect_a_true_outline(
    clumps.joined_by(clumps.made_of([(:hair, 1)]), sizes.map(size => Int(size)))
  )
}

test "they match for a bunny of all that the floor can hold" { expect_a_true_outline(largest()) }
