import shading { vec2 }
import test_tabs { css, wait }
import ./helpers {
  grow_a_prize, is_inside, open_world, place_of_tag, point_at, read_and_close, red_sock,
  reload_with, rub, window_of,
}
import ./history/helpers as histories
import ./history/names { name_of }
import ./parts
import ./world { World }

with test_tabs

// ## The score, the hint, the tag and the mark

test "the score and the name tag follow the largest bunny" {
  set_time_limit(300s)
  tab = open_world()
  wait(120ms)
  world = World(1.6)
  litter = world.litter
  largest = world.leader() else panic("there are bunnies")
  expect tab.texts(parts.score)
    == ["Third prize {litter.clump(largest).size()} of 300 fibers 0 of 2 colors"]
  expect tab.count(css(".score .lacking")) == 6
  expect tab.has_text(parts.hint, "Move to make a draft")

  expect (place_of_tag(tab).x - litter.bodies[largest].at.x).abs() < 4

  point_at(tab, vec2(1110, 335))
  wait(200ms)
  expect tab.count(css("canvas.over-sock")) == 1

  rub(tab, red_sock, 24)
  expect tab.texts(parts.hint) == ["Your hand is charged, so fluff will follow it."]
}

test "on a phone, the words fit the screen and keep off the fringe" {
  set_time_limit(300s)
  tab = open_world()
  tab.resize(390, 800)
  wait(200ms)
  (banner, score, hint) =
    (tab.bounding_box(css("header")), tab.bounding_box(parts.score), tab.bounding_box(parts.hint))
  expect banner.height < 36.0
    and not score.overlaps(hint)
    and not tab.overflows_horizontally(parts.score)
}

// The longest score is about 35 pixels wider than the first, so a window that's narrower by more
// than that stands in for it.
test "in a window of any width, all of the score shows, and the hint keeps off it" {
  set_time_limit(300s)
  tab = open_world()
  for width in reverse 260..=980 by 20 {
    tab.resize(width, 640)
    wait(60ms)
    expect tab.bounding_boxes(css(".score :is(span, progress)"))
      .all(part => is_inside(part, window_of(width, 640)))
    expect not tab.bounding_box(parts.score).overlaps(tab.bounding_box(parts.hint))
  }
}

test "the ferret's prey wears its name and a mark for as long as the hint warns of it" {
  set_time_limit(900s)
  tab = open_world()
  name = grow_a_prize(tab)

  // The pointer rests where it stays in the window at every size, since leaving counts as play.
  point_at(tab, vec2(20, 300))
  for _ in 0..200 {
    if tab.has_text(parts.hint, "The ferret") { break }
    expect tab.count(parts.prey_mark) == 0
    wait(1s)
  }

  // It's the leader, which has been left for a minute.
  expect tab.texts(parts.hint)
    == ["The ferret has its eye on {name}. Poke the ferret to shoo it away."]
  expect tab.texts(parts.prey_mark) == [name] and tab.count(css(".prey svg")) == 1
  expect tab.count(parts.tag) == 0

  // All of the mark shows, even in a window that's hardly wider than it is.
  for width in [170, 320, 720] {
    tab.resize(width, 450)
    wait(60ms)
    expect is_inside(tab.bounding_box(css(".prey span")), window_of(width, 450))
  }

  // The ferret spares the leader once the viewer is back, and its tag is below where the mark was.
  mark = tab.bounding_box(parts.prey_mark)
  point_at(tab, vec2(30, 600))
  wait(200ms)
  expect tab.count(parts.prey_mark) == 0 and tab.texts(parts.tag) == [name]
  expect not tab.has_text(parts.hint, "The ferret")
  tag = tab.bounding_box(parts.tag)
  expect (tag.x + tag.width / 2 - mark.x - mark.width / 2).abs() < 10 and 50 < tag.y - mark.y < 150
}

// ## The shelf

test "with 30 prizes, the title and the score show, and a finger can open the first and the last" {
  set_time_limit(300s)
  tab = open_world()
  reload_with(tab, histories.prizes(30))
  for (width, height) in [(1440, 900), (880, 400), (640, 320), (320, 640)] {
    tab.resize(width, height)
    wait(60ms)
    shelf = tab.bounding_box(parts.shelf)
    for box in tab.bounding_boxes(css("h1, .score span, header > button")) {
      expect is_inside(box, window_of(width, height)) and not box.overlaps(shelf)
    }

    expect not tab.overflows_horizontally(css("h1"))
    expect tab.bounding_boxes(parts.prize_buttons).all(box => min(box.width, box.height) >= 24)
  }

  // Only a swipe along the shelf brings the later ones into sight.
  shelf = tab.bounding_box(parts.shelf)
  for k in [0, 29] {
    button = parts.prize_button(k + 1)
    var swipes = 0
    while tab.bounding_box(button).x + 24 > shelf.x + shelf.width {
      swipes += 1
      expect swipes <= 20
      tab.finger_down(parts.shelf, shelf.width - 5, 12.0)
      tab.finger_move(parts.shelf, 5.0, 12.0)
      tab.finger_up()
      wait(60ms)
    }

    expect tab.bounding_box(button).x >= shelf.x
    tab.tap(button)
    wait(200ms)
    expect read_and_close(tab).starts_with(name_of(histories.prize(k).clump))
  }
}

test "the shelf has an arrow at each end that hides prizes, and at no other" {
  set_time_limit(300s)
  tab = open_world()
  tab.resize(320, 640)
  reload_with(tab, histories.prizes(3))
  expect tab.count(css(".more")) == 0

  reload_with(tab, histories.prizes(30))
  for (scrolled, arrows) in [(0.0, (0, 1)), (100.0, (1, 1)), (900.0, (1, 0))] {
    tab.scroll_by(parts.shelf, scrolled, 0.0)
    wait(120ms)
    expect (tab.count(css(".more.earlier")), tab.count(css(".more.later"))) == arrows
    for arrow in tab.bounding_boxes(css(".more")) {
      expect is_inside(arrow, window_of(320, 640))
      expect not tab.bounding_boxes(css("h1, header > button")).any(box => box.overlaps(arrow))
    }
  }

  tab.resize(1920, 640)
  wait(120ms)
  expect tab.count(css(".more")) == 0
}

test "a swipe from the shelf's edge scrolls it, however much of a prize shows there" {
  set_time_limit(300s)
  tab = open_world()
  tab.resize(320, 640)
  reload_with(tab, histories.prizes(12))
  (shelf, first) = (tab.bounding_box(parts.shelf), parts.prize_button(1))
  for k in 0..20 {
    tab.scroll_by(parts.shelf, tab.bounding_box(first).x - shelf.x + F64(k) * 1.5, 0.0)
    wait(60ms)
    before = tab.bounding_box(first).x
    tab.finger_down(parts.shelf, shelf.width - 5, 12.0)
    tab.finger_move(parts.shelf, 5.0, 12.0)
    tab.finger_up()
    wait(60ms)
    expect tab.bounding_box(first).x < before - 24
  }
}
