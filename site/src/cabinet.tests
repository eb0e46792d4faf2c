import shading { Vec2, vec2 }
import test_tabs { BrowserTab, TestColor, css, role, wait }
import ./helpers {
  brightness, click_leaf, color_at, is_inside, look, open_world, pixel_at, read_and_close, reload,
  reload_with, room_in, stock, win_a_prize, window_of,
}
import ./history/exhibit { Exhibit }
import ./history/helpers as histories
import ./history/names { name_of }
import ./motion/body { Body }
import ./parts
import ./rules/awards { Award, Awards }
import ./rules/helpers as clumps

with test_tabs

fn saved(seed_id: Size) -> Text { record.write(histories.prize(seed_id)) }

fn read_shelf(tab: BrowserTab) -> List<Text> {
  var found = List<Text>()
  for k in 1..=tab.count(parts.prize_buttons) {
    tab.click(parts.prize_button(k))
    wait(200ms)
    found.push(read_and_close(tab))
  }

  found
}

test "a prize outlasts a reload while it's still on show, and the next one follows it" {
  set_time_limit(900s)
  tab = open_world()
  win_a_prize(tab)
  [first] = tab.texts(parts.panel) else panic("it's on show")
  expect first.contains("Third prize") and first.contains(" at 0:")
  reload(tab, 1)
  expect tab.has_text(parts.score, "0 of 2 colors")
  expect read_shelf(tab) == [first]

  win_a_prize(tab)
  second = read_and_close(tab)
  expect second != first and read_shelf(tab) == [first, second]
  reload(tab, 2)
  expect read_shelf(tab) == [first, second]
}

test "prizes won in two open tabs are both kept, in the order that they were won" {
  set_time_limit(900s)
  (one, other) = (open_world(), open_world())
  one.hide()
  win_a_prize(other)
  first = read_and_close(other)

  other.hide()
  one.show()
  wait(500ms)
  win_a_prize(one)
  second = read_and_close(one)
  expect second != first

  other.show()
  for tab in [one, other] {
    reload(tab, 2)
    expect read_shelf(tab) == [first, second]
  }
}

test "two saved prizes that are alike in every way are both on the shelf" {
  set_time_limit(300s)
  tab = open_world()
  stock(tab, [saved(5), saved(5)])
  reload(tab, 2)
  [first, second] = read_shelf(tab) else panic("there are two")
  expect first == second and tab.count(parts.warning) == 0
  expect first.starts_with(
    "{name_of(histories.prize(5).clump)} Third prize Featherweight 300 fibers, 352 mg"
  )
  expect first.contains("red wool snagged by hair at 0:01")
}

test "a prize that can't be saved says so, and stays on the shelf until a reload" {
  set_time_limit(900s)
  tab = open_world()
  stock(tab, [saved(5)])
  reload(tab, 1)
  tab.set_storage_full(true)
  win_a_prize(tab)
  wait(1s)
  second = read_and_close(tab)
  expect second.contains("This prize couldn't be saved")

  [first, again] = read_shelf(tab) else panic("there are two")
  expect not first.contains("couldn't be saved")

  // The first time, the tree drew a few more rows before the warning took some of its room.
  expect second.starts_with(again.replace("Back under the sofa", ""))
  expect again.contains("This prize couldn't be saved") and again.contains("began it")
  reload(tab, 1)
  expect read_shelf(tab) == [first]
}

test "a prize with lint for a hook is counted and not shown, and the others are kept" {
  set_time_limit(900s)
  tab = open_world()
  (join, changed) = (
    `"hook":{"id":1,"kind":"hair"},"hook_at":{"x":99,"y":-2},"caught":{"id":100,"kind":"lint"}`,
    `"hook":{"id":100,"kind":"lint"},"hook_at":{"x":99,"y":-2},"caught":{"id":1,"kind":"hair"}`,
  )
  stock(tab, [saved(0), saved(1).replace(join, changed), saved(2)])
  reload(tab, 2)
  expect tab.texts(parts.warning) == ["1 prize couldn't be read. ×"]
  kept = read_shelf(tab)
  expect kept[0].starts_with("Sir Fluffington") and kept[1].starts_with("Old Lintworth")

  tab.click(css(".toast button"))
  win_a_prize(tab)
  won = read_and_close(tab)
  reload(tab, 3)
  expect read_shelf(tab) == kept + [won]
  expect tab.texts(parts.warning) == ["1 prize couldn't be read. ×"]
}

test "whatever else is stored, the world runs, and a sound prize with the largest ids is drawn" {
  set_time_limit(300s)
  tab = open_world()
  nested = `{"seed":{"id":0,"kind":"hair"},"joins":[{"guest":`.repeat(5000)
  stock(tab, [
    "",
    `{"ribbon":"third","history":` + nested,
    saved(0).replace("third", "first"),
    saved((1 << 56) - 300),
  ])
  tab.store_file("prizes/{Int.max_value()}", [0xff, 0xfe])
  reload(tab, 1)
  expect tab.texts(parts.warning) == ["4 prizes couldn't be read. ×"]
  expect tab.is_visible(parts.score)

  tab.click(parts.prize_buttons)
  wait(1500ms)
  look(tab)
  expect brightness(color_at(tab, vec2(504, 560))) > 80
}

test "with 30 prizes, the title and the score show, and a finger can open the first and the last" {
  set_time_limit(300s)
  tab = open_world()
  reload_with(tab, histories.prizes(30))
  for (width, height) in [(1440, 900), (880, 400), (640, 320), (320, 640)] {
    tab.resize(width, height)
    wait(60ms)
    shelf = tab.bounding_box(parts.shelf)
    for box in tab.bounding_boxes(css("h1, .score span, header > button")) {
      expect is_inside(box, window_of(width, height)) and not box.overlaps(shelf)
    }

    expect not tab.overflows_horizontally(css("h1"))
    expect tab.bounding_boxes(parts.prize_buttons).all(box => min(box.width, box.height) >= 24)
  }

  // Only a swipe along the shelf brings the later ones into sight.
  shelf = tab.bounding_box(parts.shelf)
  for k in [0, 29] {
    button = parts.prize_button(k + 1)
    var swipes = 0
    while tab.bounding_box(button).x + 24 > shelf.x + shelf.width {
      swipes += 1
      expect swipes <= 20
      tab.finger_down(parts.shelf, shelf.width - 5, 12.0)
      tab.finger_move(parts.shelf, 5.0, 12.0)
      tab.finger_up()
      wait(60ms)
    }

    expect tab.bounding_box(button).x >= shelf.x
    tab.tap(button)
    wait(200ms)
    expect read_and_close(tab).starts_with(name_of(histories.prize(k).clump))
  }
}

test "the shelf has an arrow at each end that hides prizes, and at no other" {
  set_time_limit(300s)
  tab = open_world()
  tab.resize(320, 640)
  reload_with(tab, histories.prizes(3))
  expect tab.count(css(".more")) == 0

  reload_with(tab, histories.prizes(30))
  for (scrolled, arrows) in [(0.0, (0, 1)), (100.0, (1, 1)), (900.0, (1, 0))] {
    tab.scroll_by(parts.shelf, scrolled, 0.0)
    wait(120ms)
    expect (tab.count(css(".more.earlier")), tab.count(css(".more.later"))) == arrows
    for arrow in tab.bounding_boxes(css(".more")) {
      expect is_inside(arrow, window_of(320, 640))
      expect not tab.bounding_boxes(css("h1, header > button")).any(box => box.overlaps(arrow))
    }
  }

  tab.resize(1920, 640)
  wait(120ms)
  expect tab.count(css(".more")) == 0
}

test "a swipe from the shelf's edge scrolls it, however much of a prize shows there" {
  set_time_limit(300s)
  tab = open_world()
  tab.resize(320, 640)
  reload_with(tab, histories.prizes(12))
  (shelf, first) = (tab.bounding_box(parts.shelf), parts.prize_button(1))
  for k in 0..20 {
    tab.scroll_by(parts.shelf, tab.bounding_box(first).x - shelf.x + F64(k) * 1.5, 0.0)
    wait(60ms)
    before = tab.bounding_box(first).x
    tab.finger_down(parts.shelf, shelf.width - 5, 12.0)
    tab.finger_move(parts.shelf, 5.0, 12.0)
    tab.finger_up()
    wait(60ms)
    expect tab.bounding_box(first).x < before - 24
  }
}

fn is_the_color_of(award: Award, color: TestColor) -> Bool {
  (r, g, b) = (color.r, color.g, color.b)
  match award {
    :ribbon(_) => r > g + 30 and g > b + 30
    :rosette(:featherweight) => b > g + 30 and g > r + 30
    :rosette(:crumb_catcher) => g > max(r, b) + 60
    :rosette(:purebred) => r > b + 30 and b > g + 20
    :rosette(:dynasty) => b > r + 30 and r > g + 30
  }
}

const phone = window_of(320, 640)

// The place has to be clear of the panel, which takes the lower part of the window.
fn color_on_a_phone(tab: BrowserTab, place: Vec2) -> TestColor {
  (x, y) = pixel_at(place, window: phone)
  expect 0 < x < phone.width and 0 < y < phone.height * 0.55
  color_at(tab, place, window: phone)
}

test "on a phone, a prize names all its awards, and has them on its stand, clear of its face" {
  set_time_limit(300s)
  prizes = [
    ("Featherweight", clumps.made_of(clumps.featherweight)),
    ("Dynasty", clumps.dynasty()),
    (
      "Third prize, Crumb Catcher and Purebred",
      clumps.made_of([(:red_wool, 240), (:blue_wool, 30), (:crumb, 30)]),
    ),
    (
      "Third prize, Featherweight and Purebred",
      clumps.made_of([(:red_wool, 1560), (:blue_wool, 25), (:lint, 1015)]),
    ),
  ]

  tab = open_world()
  tab.resize(320, 640)
  reload_with(tab, prizes.map(((_, clump)) => clump))
  for (words, clump) in prizes {
    tab.click("{words}: Sir Fluffington")
    wait(1s)
    look(tab)
    expect tab.texts(css("hgroup .award")).join(", ") == words.replace(" and ", ", ")
    [panel, heading, measures, button] = tab.bounding_boxes(
      css("aside, hgroup, .measures, aside > button")
    ) else panic("it has one of each")
    expect panel.y <= heading.y < measures.y and measures.y + measures.height <= button.y

    shown = Exhibit(:shelf(:earlier(0)), clump, Body.wound(clump, Vec2.zero()))
    stand = shown.stand(room_in(phone))
    for k, award in shown.awards().list() {
      for frill in [vec2(-28, -11), vec2(28, -11)] {
        expect is_the_color_of(award, color_on_a_phone(tab, shown.place_of_award(stand, k) + frill))
      }
    }

    for eye in [vec2(-0.29, 0.05), vec2(0.31, 0.05)] {
      expect brightness(color_on_a_phone(tab, stand.ball + eye * shown.body.radius)) < 70
    }

    _ = read_and_close(tab)
  }
}

test "a folded row is closed at first, gives up the row of a leaf, and can be chosen itself" {
  set_time_limit(300s)
  clump = clumps.joined_by(clumps.made_of([(:hair, 1), (:lint, 60)]), [5, 25, 1, 20, 1, 1])
  shown = Exhibit(:shelf(:earlier(0)), clump, Body.wound(clump, Vec2.zero()))
  tab = open_world()
  reload_with(tab, [clump])
  for (width, height) in [(1280, 800), (320, 640)] {
    tab.resize(width, height)
    tab.click(parts.prize_buttons)
    wait(6s)
    fold = parts.row(2)
    expect tab.texts(fold) == ["61 bits of fluff, 65 fibers"]
    expect tab.attribute(fold, "aria-setsize") == "6"
      and tab.attribute(fold, "aria-expanded") == "false"

    // This is the third fiber of the tuft. On a phone, the panel has to scroll to its row too.
    click_leaf(tab, shown, 63, seconds: 6)
    row = parts.chosen_row
    expect tab.attribute(row, "aria-level") == "3" and tab.attribute(row, "aria-posinset") == "3"
    for around in [parts.rows, parts.panel] {
      expect tab.bounding_box(row).overlaps(tab.bounding_box(around))
    }

    expect not tab.bounding_box(row).overlaps(tab.bounding_box("Back under the sofa"))
    for key in ["home", "down", "enter"] { tab.press_in(css("[role=tree]"), key) }
    wait(200ms)
    expect tab.texts(row) == ["61 bits of fluff, 65 fibers"]
    _ = read_and_close(tab)
  }
}
