import shading { vec2 }
import test_tabs { BrowserTab, css, role, wait }
import ./helpers {
  colors_around, is_inside, look, open_world, place_of_tag, reload, reload_with, roll_out, rub,
  window_of,
}
import ./history/helpers as histories
import ./parts
import ./rules/clump { Clump }
import ./rules/fiber { Dye }
import ./rules/helpers as clumps

with test_tabs

fn open_card(tab: BrowserTab) {
  tab.tap("Show card")
  wait(120ms)
}

fn aim_for(tab: BrowserTab, aim: Str) {
  open_card(tab)
  tab.tap(role(:radio, aim))
  tab.tap("Done")
  wait(120ms)
}

// What the card sums up and counts, on a visit that finds these prizes saved.
fn read_card(tab: BrowserTab, shelf: [Clump]) -> Text {
  reload_with(tab, shelf)
  open_card(tab)
  tab.texts(css(".won, .show-card .badge")).join(", ").replace(" prizes", "").replace(" prize", "")
}

test "the card counts the prizes that hold each award, and celebrates all seven" {
  set_time_limit(300s)
  tab = open_world()
  var shelf = List<Clump>()
  expect read_card(tab, shelf) == "0 of 7 won, 0, 0, 0, 0, 0, 0, 0"
  expect tab.texts(css("li .award, .standard")).chunks(2).map(pair => pair.join(": ")) == [
    "Third prize: At least 300 fibers and 2 colors.",
    "Second prize: At least 550 fibers and 4 colors.",
    "First prize: At least 850 fibers and 6 colors.",
    "Featherweight: An airiness, or bulk over weight, of at least 4.20.",
    "Crumb Catcher: At least 10% of its fibers are crumbs.",
    "Purebred: At least 60% of its fibers are wool of one color.",
    "Dynasty: At least 12 bunnies of 20 or more fibers joined it directly.",
  ]
  expect Set.of(tab.texts(css(".tip"))).size == 7

  shelf.push(clumps.made_of([(:red_wool, 25), (:blue_wool, 25), (:lint, 250)]))
  expect read_card(tab, shelf) == "2 of 7 won, 1, 0, 0, 1, 0, 0, 0"
  shelf.push(clumps.made_of(clumps.featherweight))
  expect read_card(tab, shelf) == "2 of 7 won, 1, 0, 0, 2, 0, 0, 0"
  shelf.push(clumps.made_of(Dye.all.map(dye => (dye.wool, 150))))
  expect read_card(tab, shelf) == "3 of 7 won, 1, 0, 1, 2, 0, 0, 0"
  shelf.push(clumps.made_of([(:red_wool, 60), (:crumb, 10), (:lint, 30)]))
  shelf.push(clumps.dynasty())
  expect read_card(tab, shelf) == "6 of 7 won, 1, 0, 1, 2, 1, 1, 1"
  expect tab.count(css(".triumph")) == 0
  shelf.push(clumps.made_of(Dye.all[..4].map(dye => (dye.wool, 150))))
  expect read_card(tab, shelf) == "7 of 7 won, 1, 1, 1, 2, 1, 1, 1"
  expect tab.texts(css(".triumph")) == ["Best in show! You've won all seven."]
}

test "a keyboard opens the card and chooses an aim, which lasts the visit, while the world waits" {
  set_time_limit(300s)
  tab = open_world()
  wait(120ms)
  tab.press_in("Show card", "enter")
  wait(120ms)
  expect tab.is_checked(role(:radio, "Ribbons"))
  (score, tag) = (tab.texts(parts.score), tab.bounding_box(parts.tag))
  wait(12s)
  expect tab.texts(parts.score) == score and tab.bounding_box(parts.tag) == tag

  for key in ["tab", "tab", "down", "down", "escape"] { tab.press(key) }
  wait(120ms)
  expect tab.count(role(:dialog)) == 0 and tab.is_focused("Show card")
  expect tab.texts(parts.score_award) == ["Crumb Catcher"]
  open_card(tab)
  expect tab.is_checked(role(:radio, "Crumb Catcher"))

  reload(tab, 0)
  expect tab.texts(parts.score_award) == ["Third prize"]
}

test "on a phone with 30 prizes, all of the card can be read, and each aim chosen and its score seen" {
  set_time_limit(300s)
  tab = open_world()
  tab.resize(320, 640)
  shelf = histories.prizes(30)
  expect read_card(tab, shelf) == "2 of 7 won, 30, 0, 0, 30, 0, 0, 0"
  expect is_inside(tab.bounding_box(role(:dialog)), window_of(320, 640))
  expect not tab.overflows_horizontally(css(".entries"))
  for _ in 0..2 {
    tab.finger_down(css(".entries"), 150.0, 480.0)
    tab.finger_move(css(".entries"), 150.0, 10.0)
    tab.finger_up()
  }

  expect is_inside(tab.bounding_boxes(css(".tip"))[6], window_of(320, 630))
  tab.tap("Done")
  wait(120ms)

  for (aim, standard) in [
    ("Featherweight", ", needs 4.20"),
    ("Crumb Catcher", "%, needs 10%"),
    ("Purebred", "%, needs 60%"),
    ("Dynasty", ", needs 12"),
    ("Ribbons", "of 2 colors"),
  ] {
    aim_for(tab, aim)
    expect tab.texts(parts.score)[0].ends_with(standard)
    expect tab.bounding_boxes(css(".score span")).all(part => is_inside(part, window_of(320, 640)))
    expect not tab.bounding_box(parts.score).overlaps(tab.bounding_box(parts.hint))
  }
}

test "following the hint wins a rosette, which is worn, rolled out, counted and kept" {
  set_time_limit(900s)
  tab = open_world()
  aim_for(tab, "Purebred")
  expect tab.has_text(parts.hint, "Rub just one sock")

  // The sock is rubbed near the gap, since a long roll would gather too much dust.
  rub(tab, vec2(1250, 590), 75, dragged_to: vec2(500, 125))
  look(tab)
  expect tab.has_text(parts.hint, "Purebred is yours")
  [name] = tab.texts(parts.tag) else panic("there's one tag")
  beside = place_of_tag(tab) + vec2(70, -45)
  expect colors_around(tab, beside, 4).count(color => color.r > 200 and color.b > color.g + 25) > 15

  roll_out(tab)
  expect tab.texts(parts.heading) == ["{name} Purebred"]
  words = tab.texts(parts.panel)
  tab.click("Back under the sofa")
  wait(120ms)
  open_card(tab)
  expect tab.texts(css(".won")) == ["1 of 7 won"]

  reload(tab, 1)
  tab.click("Purebred: {name}")
  wait(200ms)
  expect tab.texts(parts.panel) == words
}
