import shading { vec2 }
import test_tabs { BoundingBox, BrowserTab, css, role, wait }
import ./helpers { click_leaf, grow_a_prize, is_inside, open_world, reload_with, window_of }
import ./history/exhibit { Exhibit }
import ./history/helpers as histories
import ./motion/body { Body }
import ./parts
import ./rules/fiber { Fiber }
import ./rules/helpers as clumps {
  joined_by, made_of, snag_between, strung_with, tied, with_a_crumb, with_a_linty_guest,
}
import ./world { World }

test slider_label {
  2449, 2449 => "Picked off: 2,449 of 2,449 pieces"
  999, 1000  => "Picked off: 999 of 1,000 pieces"
  0, 1       => "Picked off: 0 of 1 piece"
}

test "a clump is airy from an airiness of 3.3, fluffy from 2.2, and otherwise dense" {
  expect texture_of(made_of([(:hair, 15), (:lint, 3)])) == "airy"
  expect texture_of(made_of([(:hair, 16), (:lint, 3)])) == "fluffy"
  expect texture_of(made_of([(:hair, 11), (:crumb, 1)])) == "fluffy"
  expect texture_of(made_of([(:hair, 10), (:crumb, 1)])) == "dense"
}

test "the slider says how many fibers would be left, and what they'd hold" {
  bunny = joined_by(made_of(clumps.featherweight), [1, 5])
  expect [0, 1, 2, 3, 101].map(picked => forecast(bunny.without_last(picked))) == [
    "The slider would leave 106 fibers, holding no award.",
    "The slider would leave 101 fibers, holding no award.",
    "The slider would leave 100 fibers, holding Featherweight.",
    "The slider would leave 99 fibers, holding no award.",
    "The slider would leave 1 fiber, holding no award.",
  ]
  expect forecast(made_of([(:red_wool, 975), (:blue_wool, 25)]))
    == "The slider would leave 1,000 fibers, holding Third prize and Purebred."
}

// ## Plucking

// A row's label, and what's said of plucking it. The path has its position at each level.
fn said_of(clump: Clump, path: [Int]) -> (Text, Text?) {
  var item = outline.rows(clump)[path[0]]
  for k in path[1..] { item = copy item.children[k] }
  position = outline.span_of(item.id)?.position_in(clump)
  (item.label, position.map(k => pluck_forecast(clump.plucking(k))))
}

test "a row that can be plucked says what would be left, and how many more pieces would go" {
  expect said_of(with_a_crumb(), [33])
    == ("crumb", "Plucking would leave 100 fibers, holding Featherweight.")

  paths: List<List<Int>> = [[0], [1], [2], [2, 5], [3], [3, 29]]
  expect paths.map(path => said_of(with_a_linty_guest(), path)) == [
    ("red wool", none),
    ("69 bits of fluff, 69 fibers", none),
    ("Sir Dander, 60", "Plucking would leave 100 fibers, holding Purebred."),
    ("lint", none),
    ("30 bits of fluff, 30 fibers", none),
    ("lint", "Plucking would leave 159 fibers, holding Featherweight."),
  ]

  expect said_of(joined_by(made_of([(:hair, 20)]), [20]), [1, 0]).1
    == "Plucking would leave 19 fibers, holding no award. 1 later piece would fall off too."
}

fn expect_a_leader_of(tab: BrowserTab, fibers: Int) {
  wait(120ms)
  expect tab.count(role(:dialog)) == 0
  expect tab.texts(parts.score) == ["Third prize {fibers} of 300 fibers 0 of 2 colors"]
}

fn first_leader() -> Exhibit {
  world = World(1.6)
  number = world.leader() else panic("there are bunnies")
  Exhibit(:floor(number), world.litter.clump(number), world.litter.bodies[number])
}

// The first leader has 84 fibers. Its fourth row is a lint, and its sixth is a tuft of 2.
test "a piece is chosen by its row or its leaf, and plucking leaves what was said" with test_tabs {
  set_time_limit(300s)
  tab = open_world()
  tab.resize(1440, 900)
  wait(120ms)
  tab.click(parts.leader_button)
  wait(200ms)
  expect tab.is_disabled("Pluck it out")
  tab.click(parts.row(4))
  wait(120ms)
  expect tab.is_disabled("Pluck it out")

  wait(6s)
  for (target, is_a_piece) in [
    (parts.row(1), false),
    (parts.row(6), true),
    (parts.row(2, level: 2), false),
  ] {
    tab.click(target)
    wait(120ms)
    expect tab.is_enabled("Pluck it out") == is_a_piece
    expect tab.has_text(parts.pluck_forecast, "Plucking would leave") == is_a_piece
  }

  click_leaf(tab, first_leader(), 3, seconds: 6.7)
  expect tab.attribute(parts.row(4), "aria-selected") == "true"

  tab.type("Pieces picked off", "5")
  expect tab.texts(parts.pluck_forecast) == ["Plucking would leave 83 fibers, holding no award."]
  expect tab.texts(parts.slider_forecast) == ["The slider would leave 79 fibers, holding no award."]
  tab.click("Pluck it out")
  expect_a_leader_of(tab, 83)
}

test "on a phone, a row, its forecast and all three buttons are in sight, and take a tap"
    with test_tabs {
  set_time_limit(300s)
  tab = open_world()
  tab.resize(320, 640)
  wait(120ms)
  for (button, fibers) in [
    ("Put it back whole", 84),
    ("Pluck it out", 83),
    ("Leave it in pieces", 78),
  ] {
    tab.tap(parts.leader_button)
    wait(1200ms)
    tab.type("Pieces picked off", "5")
    tab.tap(parts.row(4))
    wait(120ms)
    expect tab.has_text(parts.pluck_forecast, "Plucking would leave")
    top = tab.bounding_box(parts.panel).y
    for box in [tab.bounding_box(parts.row(4))] + tab.bounding_boxes(parts.forecasts_and_buttons) {
      expect is_inside(box, window_of(320, 640)) and box.y >= top
    }

    tab.tap(button)
    expect_a_leader_of(tab, fibers)
  }
}

test "a keyboard alone opens the leader, chooses a piece and plucks it out" with test_tabs {
  set_time_limit(300s)
  tab = open_world()
  wait(120ms)
  tab.focus(parts.leader_button)
  tab.press("enter")
  wait(1200ms)
  for key in ["shift+tab", "shift+tab", "home", "down", "down", "down", "enter"] { tab.press(key) }
  wait(120ms)
  tab.press("tab")
  expect tab.is_focused("Pluck it out")
  tab.press("enter")
  expect_a_leader_of(tab, 83)
  expect tab.is_focused(parts.leader_button)
}

test "a prize's exhibit has nothing to pluck with" with test_tabs {
  set_time_limit(300s)
  tab = open_world()
  reload_with(tab, histories.prizes(1))
  tab.click(parts.prize_buttons)
  wait(1200ms)
  tab.click(parts.row(2))
  wait(120ms)
  expect tab.texts(css(".exhibit button")) == ["Back under the sofa"]
  expect tab.count(parts.pluck_forecast) == 0
}

// ## Reading and finding rows

// Opens a prize that was saved with this history.
fn exhibiting(clump: Clump, has_touch_screen: Bool = false) -> BrowserTab {
  tab = open_world(has_touch_screen: has_touch_screen)
  reload_with(tab, [clump])
  tab.click(parts.prize_buttons)
  wait(200ms)
  tab
}

// Layout is in fractions of a pixel, and scrolling isn't.
const rounding = 1.0

// None of it is scrolled out of the rows or the panel, or lies under a prize's button.
fn is_in_sight(tab: BrowserTab, target: Str) -> Bool {
  if tab.count(target) == 0 { return false }
  box = tab.bounding_box(target)
  is_inside(box, tab.bounding_box(parts.rows), slack: rounding)
    and is_inside(box, tab.bounding_box(parts.panel), slack: rounding)
    and not box.overlaps(tab.bounding_box(css(".exhibit .primary")))
}

// No word of the rows that match is cut short, or spills out of its row.
fn expect_whole(tab: BrowserTab, selector: Str) {
  words = css("{selector} :is(.tree-label, .tree-detail)")
  expect not tab.overflows_horizontally(words) and not tab.overflows_horizontally(parts.rows)
  rows = tab.bounding_boxes(css(selector))
  expect tab.bounding_boxes(words)
    .all(box => rows.any(around => is_inside(box, around, slack: rounding)))
}

fn expect_to_read_the_chosen_row(tab: BrowserTab) {
  wait(120ms)
  expect_whole(tab, "[aria-selected=true]")
  expect is_in_sight(tab, parts.chosen_row)
}

// A run of fluff, and then Sir Fuzzby, in whom a wool has snagged some fur.
fn with_sir_fuzzby() -> Clump {
  host =
    strung_with(joined_by(made_of([(:hair, 1), (:lint, 1)]), List.filled(20, 2)), [(:lint, 70)])
  (wool, fur) = (Fiber { id: 182, kind: :violet_wool }, Fiber { id: 183, kind: :fur })
  guest = strung_with(tied(Clump(wool), Clump(fur), snag: snag_between(wool, fur, second: 5)), [
    (:lint, 66),
  ])
  tied(host, guest, snag: snag_between(host.seed, wool, second: 7))
}

test "a fold, a bunny and a fiber inside it can each be read in a small window" with test_tabs {
  set_time_limit(300s)
  tab = exhibiting(with_sir_fuzzby())
  tab.resize(1280, 720)
  wait(120ms)
  expect_whole(tab, "[role=treeitem]")

  for (width, height) in [(320, 640), (640, 320), (1024, 768)] {
    tab.resize(width, height)
    tab.press_in(parts.rows, "home")
    for (keys, words) in [
      ("down enter left", "91 bits of fluff, 111 fibers"),
      ("down enter", "Sir Fuzzby, 68 snagged by hair at 0:07"),
      ("down down enter", "ferret fur snagged by violet wool at 0:05"),
    ] {
      for key in keys.words() { tab.press(key) }
      expect_to_read_the_chosen_row(tab)
      expect tab.texts(parts.chosen_row) == [words]
    }
  }
}

// Equals have joined equals so many times over, late in a long visit, and all of it is the wool
// with the longest name.
fn wordy(depth: Int, first_id: Size = 0) -> Clump {
  if depth == 0 { return Clump(Fiber { id: first_id, kind: :violet_wool }) }
  host = wordy(depth - 1, first_id)
  guest = wordy(depth - 1, first_id + host.size())
  tied(host, guest, snag: snag_between(guest.seed, host.seed, second: 6000 + depth))
}

const windows: [(Int, Int); _] = [
  (260, 640), (320, 640), (568, 320), (640, 320), (600, 590), (844, 390), (768, 1024), (1024, 768),
  (1440, 900),
]

fn read_down_to_the_deepest_row(tab: BrowserTab) {
  for (width, height) in windows {
    tab.resize(width, height)

    // The last row is always the deepest, and choosing it opens it.
    tab.focus(parts.rows)
    for level in 1..=11 {
      for key in ["end", "enter"] { tab.press(key) }
      expect_to_read_the_chosen_row(tab)
      expect tab.attribute(parts.chosen_row, "aria-level") == "{level}"
      expect_whole(tab, "[role=treeitem]")
    }

    for key in ["up", "up", "up", "enter"] { tab.press(key) }
    expect_to_read_the_chosen_row(tab)

    // It opens again with all its rows folded.
    for button in ["Back under the sofa", parts.prize_buttons] {
      tab.press_in(button, "enter")
      wait(120ms)
    }
  }
}

test "in any window, every row shows all its words, down to the deepest" with test_tabs {
  set_time_limit(600s)
  read_down_to_the_deepest_row(exhibiting(wordy(11)))
}

test "on any touch screen, every row shows all its words, down to the deepest" with test_tabs {
  set_time_limit(600s)
  read_down_to_the_deepest_row(exhibiting(wordy(11), has_touch_screen: true))
}

test "on a phone, a row of two lines is in sight with both forecasts and all three buttons"
    with test_tabs {
  set_time_limit(300s)
  tab = open_world(has_touch_screen: true)
  _ = grow_a_prize(tab)
  tab.resize(320, 640)
  wait(120ms)
  tab.tap(parts.leader_button)
  wait(1200ms)

  // It has a ribbon, but isn't shown as a prize while it's on the floor.
  expect tab.count(css(".exhibit .awards")) == 0
  tab.press_in(parts.rows, "home")
  var bunnies = 0
  for _ in 0..5 {
    for key in ["down", "enter"] { tab.press(key) }
    expect_to_read_the_chosen_row(tab)
    panel = tab.bounding_box(parts.panel)
    expect tab.bounding_boxes(parts.forecasts_and_buttons)
      .all(box => is_inside(box, panel, slack: rounding))
    if tab.is_enabled("Pluck it out") and tab.has_text(parts.chosen_row, ", ") { bunnies += 1 }
    if tab.attribute(parts.chosen_row, "aria-expanded") == "true" { tab.press("left") }
  }

  expect bunnies > 0
}

test "a leaf that's clicked again finds its row, after the rows have been scrolled away"
    with test_tabs {
  set_time_limit(300s)
  tab = open_world()
  tab.resize(1440, 900)
  wait(120ms)
  tab.click(parts.leader_button)
  wait(6s)
  click_leaf(tab, first_leader(), 3, seconds: 6)
  expect tab.texts(parts.chosen_row) == ["lint snagged by hair"] and is_in_sight(tab, parts.row(4))

  tab.scroll_by(parts.rows, 0, 9999)
  wait(1s)
  expect not is_in_sight(tab, parts.row(4))

  click_leaf(tab, first_leader(), 3, seconds: 7.1)
  expect is_in_sight(tab, parts.row(4)) and tab.attribute(parts.row(4), "aria-selected") == "true"
}

fn as_a_prize(clump: Clump) -> Exhibit {
  Exhibit(:shelf(:earlier(0)), clump, Body.wound(clump, vec2(0, 0)))
}

test "a leaf that's clicked again opens the fold that has been closed over its row" with test_tabs {
  set_time_limit(300s)
  tab = exhibiting(with_sir_fuzzby())
  tab.resize(1440, 900)
  wait(6s)
  click_leaf(tab, as_a_prize(with_sir_fuzzby()), 1, seconds: 6.2)
  expect tab.attribute(parts.row(1, level: 2), "aria-selected") == "true"

  tab.click(css("[aria-expanded=true] .tree-arrow"))
  wait(1s)
  expect tab.attribute(parts.row(2), "aria-expanded") == "false"
    and tab.count(parts.chosen_row) == 0

  click_leaf(tab, as_a_prize(with_sir_fuzzby()), 1, seconds: 7.3)
  expect is_in_sight(tab, parts.row(1, level: 2))
  expect tab.attribute(parts.row(1, level: 2), "aria-selected") == "true"
}

type Upset = scroll_down | scroll_up | go_home | fold

// Does something that may take the chosen row out of sight. The wheel goes on to the panel once the
// rows have reached their end.
fn upset(tab: BrowserTab, how: Upset) {
  match how {
    :scroll_down | :scroll_up => for _ in 0..2 {
      tab.scroll_by(parts.rows, 0, if how == :scroll_down { 99_999 } else { -99_999 })
    }
    :go_home => tab.press_in(parts.rows, "home")
    :fold => for _ in 0..2 { tab.press_in(parts.rows, "left") }
  }
}

test "whatever has been done to the rows, they stay so until a click on a leaf, which finds its row"
    with test_tabs {
  set_time_limit(600s)
  tab = exhibiting(with_sir_fuzzby())
  shown = as_a_prize(with_sir_fuzzby())
  wait(6s)
  for (width, height) in [(1440, 900), (640, 320), (320, 640)] {
    tab.resize(width, height)
    wait(120ms)
    for fiber in [0, 179, 30, 113, 111] {
      click_leaf(tab, shown, fiber, seconds: 6)
      expect is_in_sight(tab, parts.chosen_row)
      for how in Upset.all {
        upset(tab, how)
        wait(120ms)
        rows = tab.bounding_boxes(role(:treeitem))
        wait(200ms)
        expect tab.bounding_boxes(role(:treeitem)) == rows

        click_leaf(tab, shown, fiber, seconds: 6)
        expect is_in_sight(tab, parts.chosen_row)
      }
    }
  }
}
