import shading { Vec2, vec2 }
import test_tabs { BrowserTab, TestColor, css, role, wait }
import ./helpers {
  brightest_near, brightness, click_leaf, color_at, grow_a_prize, is_inside, look, open_world,
  pixel_at, point_at, read_and_close, reload_with, room_in, window_of,
}
import ./history/exhibit { Exhibit }
import ./history/helpers as histories
import ./motion/body { Body }
import ./parts
import ./room { Room }
import ./rules/awards { Award }
import ./rules/fiber { Fiber }
import ./rules/helpers as clumps {
  joined_by, made_of, snag_between, strung_with, tied, with_a_crumb, with_a_linty_guest,
}
import ./world { World }

// Every visit begins alike, so this is what the page shows when its first leader is opened.
fn first_leader() -> Exhibit {
  world = World(1.6)
  number = world.leader() else panic("there are bunnies")
  Exhibit(:floor(number), world.litter.clump(number), world.litter.bodies[number])
}

fn as_a_prize(clump: Clump) -> Exhibit {
  Exhibit(:shelf(:earlier(0)), clump, Body.wound(clump, vec2(0, 0)))
}

// Opens a prize that was saved with this history.
fn exhibiting(clump: Clump, has_touch_screen: Bool = false) -> BrowserTab {
  tab = open_world(has_touch_screen: has_touch_screen)
  reload_with(tab, [clump])
  tab.click(parts.prize_buttons)
  wait(200ms)
  tab
}

fn expect_a_leader_of(tab: BrowserTab, fibers: Int) {
  wait(120ms)
  expect tab.count(role(:dialog)) == 0
  expect tab.texts(parts.score) == ["Third prize {fibers} of 300 fibers 0 of 2 colors"]
}

// ## What it says

test slider_label {
  2449, 2449 => "Picked off: 2,449 of 2,449 pieces"
  999, 1000  => "Picked off: 999 of 1,000 pieces"
  0, 1       => "Picked off: 0 of 1 piece"
}

test "a clump is airy from an airiness of 3.3, fluffy from 2.2, and otherwise dense" {
  expect texture_of(made_of([(:hair, 15), (:lint, 3)])) == "airy"
  expect texture_of(made_of([(:hair, 16), (:lint, 3)])) == "fluffy"
  expect texture_of(made_of([(:hair, 11), (:crumb, 1)])) == "fluffy"
  expect texture_of(made_of([(:hair, 10), (:crumb, 1)])) == "dense"
}

test "the slider says how many fibers would be left, and what they'd hold" {
  bunny = joined_by(made_of(clumps.featherweight), [1, 5])
  expect [0, 1, 2, 3, 101].map(picked => forecast(bunny.without_last(picked))) == [
    "The slider would leave 106 fibers, holding no award.",
    "The slider would leave 101 fibers, holding no award.",
    "The slider would leave 100 fibers, holding Featherweight.",
    "The slider would leave 99 fibers, holding no award.",
    "The slider would leave 1 fiber, holding no award.",
  ]
  expect forecast(made_of([(:red_wool, 975), (:blue_wool, 25)]))
    == "The slider would leave 1,000 fibers, holding Third prize and Purebred."
}

// ## Opening, winding and closing

test "a click on a bunny unravels it into a tree, which can be left in pieces" with test_tabs {
  set_time_limit(300s)
  expected = first_leader()
  (stand, pieces) = (expected.stand(Room(1.6, 0)), expected.clump.arrivals.size)

  tab = open_world()
  point_at(tab, expected.body.at)
  tab.pointer_down()
  tab.pointer_up()
  wait(6s)
  look(tab)
  expect tab.is_visible("Picked off: {pieces} of {pieces} pieces")
  (curtain, cushion) = (color_at(tab, vec2(30, 680)), color_at(tab, stand.ball + vec2(-95, 45)))
  expect curtain.g > curtain.r and brightness(curtain) < 40 and cushion.r > cushion.g * 2

  trunk = stand.place_of(vec2(0, 0.09), 6)
  leaves = expected.tree.leaves[..12].map(leaf => stand.place_of(leaf.at, 6))
  expect brightness(color_at(tab, trunk)) > 100
  expect leaves.count(leaf => brightest_near(tab, leaf) > 85) >= 10

  // The panel's figures are the clump's own, and a click on a leaf finds that fiber's row.
  clump = expected.clump
  expect tab.has_text(parts.totals, "{clump.size()} fibers, {clump.weight} mg")
  expect tab.texts(parts.contents)
    == outline.tally(clump.fibers).map(((kind, count)) => "{kind.label} × {count}")
  click_leaf(tab, expected, 0, seconds: 6)
  expect tab.texts(parts.chosen_row) == ["{clump.seed.kind.label} began it"]

  // With the slider at nothing, the tree winds back into the ball.
  tab.type("Pieces picked off", "0")
  wait(5s)
  look(tab)
  expect leaves.all(leaf => brightest_near(tab, leaf) < 70)
  expect brightness(color_at(tab, stand.ball)) > 100 and tab.is_disabled("Leave it in pieces")

  tab.type("Pieces picked off", "{pieces}")
  tab.click("Leave it in pieces")
  wait(200ms)
  expect tab.texts(parts.tag) != [name_of(expected.clump)] and tab.count(parts.tag) == 1
}

test "the leader can be opened from its button, traced by a row, and put back whole"
    with test_tabs {
  set_time_limit(300s)
  tab = open_world()
  wait(120ms)
  [name] = tab.texts(parts.tag) else panic("there's one tag")
  tab.click("Pick {name} apart")
  wait(200ms)
  expect tab.texts(parts.name) == [name]
  totals = tab.texts(parts.totals)
  expect tab.is_disabled("Leave it in pieces")
  wait(1s)
  expect not tab.is_disabled("Leave it in pieces")

  row = parts.row(2)
  tab.click(row)
  wait(200ms)
  expect tab.attribute(row, "aria-selected") == "true"

  tab.click("Put it back whole")
  wait(60ms)
  expect tab.count(role(:dialog)) == 0
  tab.click("Pick {name} apart")
  wait(200ms)
  expect tab.texts(parts.totals) == totals
}

test "an exhibit gives the four measures, and leaves the fibers that its slider said it would"
    with test_tabs {
  set_time_limit(300s)
  tab = open_world()
  wait(120ms)
  [name] = tab.texts(parts.tag) else panic("there's one tag")
  tab.click("Pick {name} apart")
  wait(1200ms)

  // That's a bulk of 600 in 186 mg, or nearly 3.23.
  expect tab.texts(parts.contents) == ["lint × 42", "hair × 18", "ferret fur × 18", "crumb × 6"]
  expect tab.texts(css(".measures li"))
    == ["Airiness 3.22", "Crumbs 7%", "Commonest wool 0%", "Bunnies joined 0"]
  expect tab.texts(parts.slider_forecast) == ["The slider would leave 1 fiber, holding no award."]

  tab.type("Pieces picked off", "9")
  left = tab.texts(parts.slider_forecast)[0].words().list()[4]
  tab.click("Leave it in pieces")
  wait(120ms)
  expect left != "84"
    and tab.texts(parts.score) == ["Third prize {left} of 300 fibers 0 of 2 colors"]
}

test "however an exhibit is closed, the keyboard goes on from the button that opened it"
    with test_tabs {
  set_time_limit(300s)
  tab = open_world()
  wait(120ms)
  tab.focus(parts.leader_button)
  for way_out in ["Escape", "Put it back whole", "Leave it in pieces"] {
    tab.press("enter")
    wait(1200ms)
    if way_out == "Escape" { tab.press("escape") } else { tab.press_in(way_out, "enter") }
    wait(200ms)
    expect tab.count(role(:dialog)) == 0 and tab.is_focused(parts.leader_button)
  }
}

// ## A prize's stand

fn is_the_color_of(award: Award, color: TestColor) -> Bool {
  (r, g, b) = (color.r, color.g, color.b)
  match award {
    :ribbon(_) => r > g + 30 and g > b + 30
    :rosette(:featherweight) => b > g + 30 and g > r + 30
    :rosette(:crumb_catcher) => g > max(r, b) + 60
    :rosette(:purebred) => r > b + 30 and b > g + 20
    :rosette(:dynasty) => b > r + 30 and r > g + 30
  }
}

const phone = window_of(320, 640)

// The place has to be clear of the panel, which takes the lower part of the window.
fn color_on_a_phone(tab: BrowserTab, place: Vec2) -> TestColor {
  (x, y) = pixel_at(place, window: phone)
  expect 0 < x < phone.width and 0 < y < phone.height * 0.55
  color_at(tab, place, window: phone)
}

test "on a phone, a prize names all its awards, and has them on its stand, clear of its face"
    with test_tabs {
  set_time_limit(300s)
  prizes = [
    ("Featherweight", clumps.made_of(clumps.featherweight)),
    ("Dynasty", clumps.dynasty()),
    (
      "Third prize, Crumb Catcher and Purebred",
      clumps.made_of([(:red_wool, 240), (:blue_wool, 30), (:crumb, 30)]),
    ),
    (
      "Third prize, Featherweight and Purebred",
      clumps.made_of([(:red_wool, 1560), (:blue_wool, 25), (:lint, 1015)]),
    ),
  ]

  tab = open_world()
  tab.resize(320, 640)
  reload_with(tab, prizes.map(((_, clump)) => clump))
  for (words, clump) in prizes {
    tab.click("{words}: Sir Fluffington")
    wait(1s)
    look(tab)
    expect tab.texts(css("hgroup .award")).join(", ") == words.replace(" and ", ", ")
    [panel, heading, measures, button] = tab.bounding_boxes(
      css("aside, hgroup, .measures, aside > button")
    ) else panic("it has one of each")
    expect panel.y <= heading.y < measures.y and measures.y + measures.height <= button.y

    shown = as_a_prize(clump)
    stand = shown.stand(room_in(phone))
    for k, award in shown.awards().list() {
      for frill in [vec2(-28, -11), vec2(28, -11)] {
        expect is_the_color_of(award, color_on_a_phone(tab, shown.place_of_award(stand, k) + frill))
      }
    }

    for eye in [vec2(-0.29, 0.05), vec2(0.31, 0.05)] {
      expect brightness(color_on_a_phone(tab, stand.ball + eye * shown.body.radius)) < 70
    }

    _ = read_and_close(tab)
  }
}

// ## Plucking

// A row's label, and what's said of plucking it. The path has its position at each level.
fn said_of(clump: Clump, path: [Int]) -> (Text, Text?) {
  var item = outline.rows(clump)[path[0]]
  for k in path[1..] { item = copy item.children[k] }
  position = outline.span_of(item.id)?.position_in(clump)
  (item.label, position.map(k => pluck_forecast(clump.plucking(k))))
}

test "a row that can be plucked says what would be left, and how many more pieces would go" {
  expect said_of(with_a_crumb(), [33])
    == ("crumb", "Plucking would leave 100 fibers, holding Featherweight.")

  paths: List<List<Int>> = [[0], [1], [2], [2, 5], [3], [3, 29]]
  expect paths.map(path => said_of(with_a_linty_guest(), path)) == [
    ("red wool", none),
    ("69 bits of fluff, 69 fibers", none),
    ("Sir Dander, 60", "Plucking would leave 100 fibers, holding Purebred."),
    ("lint", none),
    ("30 bits of fluff, 30 fibers", none),
    ("lint", "Plucking would leave 159 fibers, holding Featherweight."),
  ]

  expect said_of(joined_by(made_of([(:hair, 20)]), [20]), [1, 0]).1
    == "Plucking would leave 19 fibers, holding no award. 1 later piece would fall off too."
}

// The first leader has 84 fibers. Its fourth row is a lint, and its sixth is a tuft of 2.
test "a piece is chosen by its row or its leaf, and plucking leaves what was said" with test_tabs {
  set_time_limit(300s)
  tab = open_world()
  tab.resize(1440, 900)
  wait(120ms)
  tab.click(parts.leader_button)
  wait(200ms)
  expect tab.is_disabled("Pluck it out")
  tab.click(parts.row(4))
  wait(120ms)
  expect tab.is_disabled("Pluck it out")

  wait(6s)
  for (target, is_a_piece) in [
    (parts.row(1), false),
    (parts.row(6), true),
    (parts.row(2, level: 2), false),
  ] {
    tab.click(target)
    wait(120ms)
    expect tab.is_enabled("Pluck it out") == is_a_piece
    expect tab.has_text(parts.pluck_forecast, "Plucking would leave") == is_a_piece
  }

  click_leaf(tab, first_leader(), 3, seconds: 6.7)
  expect tab.attribute(parts.row(4), "aria-selected") == "true"

  tab.type("Pieces picked off", "5")
  expect tab.texts(parts.pluck_forecast) == ["Plucking would leave 83 fibers, holding no award."]
  expect tab.texts(parts.slider_forecast) == ["The slider would leave 79 fibers, holding no award."]
  tab.click("Pluck it out")
  expect_a_leader_of(tab, 83)
}

test "on a phone, a row, its forecast and all three buttons are in sight, and take a tap"
    with test_tabs {
  set_time_limit(300s)
  tab = open_world()
  tab.resize(320, 640)
  wait(120ms)
  for (button, fibers) in [
    ("Put it back whole", 84),
    ("Pluck it out", 83),
    ("Leave it in pieces", 78),
  ] {
    tab.tap(parts.leader_button)
    wait(1200ms)
    tab.type("Pieces picked off", "5")
    tab.tap(parts.row(4))
    wait(120ms)
    expect tab.has_text(parts.pluck_forecast, "Plucking would leave")
    top = tab.bounding_box(parts.panel).y
    for box in [tab.bounding_box(parts.row(4))] + tab.bounding_boxes(parts.forecasts_and_buttons) {
      expect is_inside(box, window_of(320, 640)) and box.y >= top
    }

    tab.tap(button)
    expect_a_leader_of(tab, fibers)
  }
}

test "a keyboard alone opens the leader, chooses a piece and plucks it out" with test_tabs {
  set_time_limit(300s)
  tab = open_world()
  wait(120ms)
  tab.focus(parts.leader_button)
  tab.press("enter")
  wait(1200ms)
  for key in ["shift+tab", "shift+tab", "home", "down", "down", "down", "enter"] { tab.press(key) }
  wait(120ms)
  tab.press("tab")
  expect tab.is_focused("Pluck it out")
  tab.press("enter")
  expect_a_leader_of(tab, 83)
  expect tab.is_focused(parts.leader_button)
}

test "a prize's exhibit has nothing to pluck with" with test_tabs {
  set_time_limit(300s)
  tab = open_world()
  reload_with(tab, histories.prizes(1))
  tab.click(parts.prize_buttons)
  wait(1200ms)
  tab.click(parts.row(2))
  wait(120ms)
  expect tab.texts(css(".exhibit button")) == ["Back under the sofa"]
  expect tab.count(parts.pluck_forecast) == 0
}

// ## Reading and finding rows

// Layout is in fractions of a pixel, and scrolling isn't.
const rounding = 1.0

// None of it is scrolled out of the rows or the panel, or lies under a prize's button.
fn is_in_sight(tab: BrowserTab, target: Str) -> Bool {
  if tab.count(target) == 0 { return false }
  box = tab.bounding_box(target)
  is_inside(box, tab.bounding_box(parts.rows), slack: rounding)
    and is_inside(box, tab.bounding_box(parts.panel), slack: rounding)
    and not box.overlaps(tab.bounding_box(css(".exhibit .primary")))
}

// No word of the rows that match is cut short, or spills out of its row.
fn expect_whole(tab: BrowserTab, selector: Str) {
  words = css("{selector} :is(.tree-label, .tree-detail)")
  expect not tab.overflows_horizontally(words) and not tab.overflows_horizontally(parts.rows)
  rows = tab.bounding_boxes(css(selector))
  expect tab.bounding_boxes(words)
    .all(box => rows.any(around => is_inside(box, around, slack: rounding)))
}

fn expect_to_read_the_chosen_row(tab: BrowserTab) {
  wait(120ms)
  expect_whole(tab, "[aria-selected=true]")
  expect is_in_sight(tab, parts.chosen_row)
}

// A run of fluff, and then Sir Fuzzby, in whom a wool has snagged some fur.
fn with_sir_fuzzby() -> Clump {
  host =
    strung_with(joined_by(made_of([(:hair, 1), (:lint, 1)]), List.filled(20, 2)), [(:lint, 70)])
  (wool, fur) = (Fiber { id: 182, kind: :violet_wool }, Fiber { id: 183, kind: :fur })
  guest = strung_with(tied(Clump(wool), Clump(fur), snag: snag_between(wool, fur, second: 5)), [
    (:lint, 66),
  ])
  tied(host, guest, snag: snag_between(host.seed, wool, second: 7))
}

test "a fold, a bunny and a fiber inside it can each be read in a small window" with test_tabs {
  set_time_limit(300s)
  tab = exhibiting(with_sir_fuzzby())
  tab.resize(1280, 720)
  wait(120ms)
  expect_whole(tab, "[role=treeitem]")

  for (width, height) in [(320, 640), (640, 320), (1024, 768)] {
    tab.resize(width, height)
    tab.press_in(parts.rows, "home")
    for (keys, words) in [
      ("down enter left", "91 bits of fluff, 111 fibers"),
      ("down enter", "Sir Fuzzby, 68 snagged by hair at 0:07"),
      ("down down enter", "ferret fur snagged by violet wool at 0:05"),
    ] {
      for key in keys.words() { tab.press(key) }
      expect_to_read_the_chosen_row(tab)
      expect tab.texts(parts.chosen_row) == [words]
    }
  }
}

// Equals have joined equals so many times over, late in a long visit, and all of it is the wool
// with the longest name.
fn wordy(depth: Int, first_id: Size = 0) -> Clump {
  if depth == 0 { return Clump(Fiber { id: first_id, kind: :violet_wool }) }
  host = wordy(depth - 1, first_id)
  guest = wordy(depth - 1, first_id + host.size())
  tied(host, guest, snag: snag_between(guest.seed, host.seed, second: 6000 + depth))
}

const windows: [(Int, Int); _] = [
  (260, 640), (320, 640), (568, 320), (640, 320), (600, 590), (844, 390), (768, 1024), (1024, 768),
  (1440, 900),
]

fn read_down_to_the_deepest_row(tab: BrowserTab) {
  for (width, height) in windows {
    tab.resize(width, height)

    // The last row is always the deepest, and choosing it opens it.
    tab.focus(parts.rows)
    for level in 1..=11 {
      for key in ["end", "enter"] { tab.press(key) }
      expect_to_read_the_chosen_row(tab)
      expect tab.attribute(parts.chosen_row, "aria-level") == "{level}"
      expect_whole(tab, "[role=treeitem]")
    }

    for key in ["up", "up", "up", "enter"] { tab.press(key) }
    expect_to_read_the_chosen_row(tab)

    // It opens again with all its rows folded.
    for button in ["Back under the sofa", parts.prize_buttons] {
      tab.press_in(button, "enter")
      wait(120ms)
    }
  }
}

test "in any window, every row shows all its words, down to the deepest" with test_tabs {
  set_time_limit(600s)
  read_down_to_the_deepest_row(exhibiting(wordy(11)))
}

test "on any touch screen, every row shows all its words, down to the deepest" with test_tabs {
  set_time_limit(600s)
  read_down_to_the_deepest_row(exhibiting(wordy(11), has_touch_screen: true))
}

test "on a phone, a row of two lines is in sight with both forecasts and all three buttons"
    with test_tabs {
  set_time_limit(300s)
  tab = open_world(has_touch_screen: true)
  _ = grow_a_prize(tab)
  tab.resize(320, 640)
  wait(120ms)
  tab.tap(parts.leader_button)
  wait(1200ms)

  // It has a ribbon, but isn't shown as a prize while it's on the floor.
  expect tab.count(css(".exhibit .awards")) == 0
  tab.press_in(parts.rows, "home")
  var bunnies = 0
  for _ in 0..5 {
    for key in ["down", "enter"] { tab.press(key) }
    expect_to_read_the_chosen_row(tab)
    panel = tab.bounding_box(parts.panel)
    expect tab.bounding_boxes(parts.forecasts_and_buttons)
      .all(box => is_inside(box, panel, slack: rounding))
    if tab.is_enabled("Pluck it out") and tab.has_text(parts.chosen_row, ", ") { bunnies += 1 }
    if tab.attribute(parts.chosen_row, "aria-expanded") == "true" { tab.press("left") }
  }

  expect bunnies > 0
}

test "a folded row is closed at first, gives up the row of a leaf, and can be chosen itself"
    with test_tabs {
  set_time_limit(300s)
  clump = clumps.joined_by(clumps.made_of([(:hair, 1), (:lint, 60)]), [5, 25, 1, 20, 1, 1])
  shown = as_a_prize(clump)
  tab = open_world()
  reload_with(tab, [clump])
  for (width, height) in [(1280, 800), (320, 640)] {
    tab.resize(width, height)
    tab.click(parts.prize_buttons)
    wait(6s)
    fold = parts.row(2)
    expect tab.texts(fold) == ["61 bits of fluff, 65 fibers"]
    expect tab.attribute(fold, "aria-setsize") == "6"
      and tab.attribute(fold, "aria-expanded") == "false"

    // This is the third fiber of the tuft. On a phone, the panel has to scroll to its row too.
    click_leaf(tab, shown, 63, seconds: 6)
    row = parts.chosen_row
    expect tab.attribute(row, "aria-level") == "3" and tab.attribute(row, "aria-posinset") == "3"
    for around in [parts.rows, parts.panel] {
      expect tab.bounding_box(row).overlaps(tab.bounding_box(around))
    }

    expect not tab.bounding_box(row).overlaps(tab.bounding_box("Back under the sofa"))
    for key in ["home", "down", "enter"] { tab.press_in(css("[role=tree]"), key) }
    wait(200ms)
    expect tab.texts(row) == ["61 bits of fluff, 65 fibers"]
    _ = read_and_close(tab)
  }
}

test "a leaf that's clicked again finds its row, after the rows have been scrolled away"
    with test_tabs {
  set_time_limit(300s)
  tab = open_world()
  tab.resize(1440, 900)
  wait(120ms)
  tab.click(parts.leader_button)
  wait(6s)
  click_leaf(tab, first_leader(), 3, seconds: 6)
  expect tab.texts(parts.chosen_row) == ["lint snagged by hair"] and is_in_sight(tab, parts.row(4))

  tab.scroll_by(parts.rows, 0, 9999)
  wait(1s)
  expect not is_in_sight(tab, parts.row(4))

  click_leaf(tab, first_leader(), 3, seconds: 7.1)
  expect is_in_sight(tab, parts.row(4)) and tab.attribute(parts.row(4), "aria-selected") == "true"
}

test "a leaf that's clicked again opens the fold that has been closed over its row" with test_tabs {
  set_time_limit(300s)
  tab = exhibiting(with_sir_fuzzby())
  tab.resize(1440, 900)
  wait(6s)
  click_leaf(tab, as_a_prize(with_sir_fuzzby()), 1, seconds: 6.2)
  expect tab.attribute(parts.row(1, level: 2), "aria-selected") == "true"

  tab.click(css("[aria-expanded=true] .tree-arrow"))
  wait(1s)
  expect tab.attribute(parts.row(2), "aria-expanded") == "false"
    and tab.count(parts.chosen_row) == 0

  click_leaf(tab, as_a_prize(with_sir_fuzzby()), 1, seconds: 7.3)
  expect is_in_sight(tab, parts.row(1, level: 2))
  expect tab.attribute(parts.row(1, level: 2), "aria-selected") == "true"
}

type Upset = scroll_down | scroll_up | go_home | fold

// Does something that may take the chosen row out of sight. The wheel goes on to the panel once the
// rows have reached their end.
fn upset(tab: BrowserTab, how: Upset) {
  match how {
    :scroll_down | :scroll_up => for _ in 0..2 {
      tab.scroll_by(parts.rows, 0, if how == :scroll_down { 99_999 } else { -99_999 })
    }
    :go_home => tab.press_in(parts.rows, "home")
    :fold => for _ in 0..2 { tab.press_in(parts.rows, "left") }
  }
}

test "whatever has been done to the rows, they stay so until a click on a leaf, which finds its row"
    with test_tabs {
  set_time_limit(600s)
  tab = exhibiting(with_sir_fuzzby())
  shown = as_a_prize(with_sir_fuzzby())
  wait(6s)
  for (width, height) in [(1440, 900), (640, 320), (320, 640)] {
    tab.resize(width, height)
    wait(120ms)
    for fiber in [0, 179, 30, 113, 111] {
      click_leaf(tab, shown, fiber, seconds: 6)
      expect is_in_sight(tab, parts.chosen_row)
      for how in Upset.all {
        upset(tab, how)
        wait(120ms)
        rows = tab.bounding_boxes(role(:treeitem))
        wait(200ms)
        expect tab.bounding_boxes(role(:treeitem)) == rows

        click_leaf(tab, shown, fiber, seconds: 6)
        expect is_in_sight(tab, parts.chosen_row)
      }
    }
  }
}
