import shading { Vec2, direction, vec2 }
import test_tabs { css, open_tab, role, wait }
import ./helpers {
  brightest_near, brightness, click_leaf, color_at, colors_around, grow_a_prize, is_inside, look,
  open_world, place_of_tag, point_at, red_pixels, red_sock, roll_out, roughness, rub, window_of,
}
import ./history/exhibit { Exhibit }
import ./history/names
import ./history/outline
import ./parts
import ./room { Room }
import ./rules/fiber { Kind }
import ./world { World }

with test_tabs

test "the sun shines through a gap in the sofa's fringe, onto a wooden floor" {
  set_time_limit(300s)
  tab = open_world()
  look(tab)
  (gap, tassel, leg) = (vec2(704, -25), vec2(500, -25), vec2(158, -25))
  expect brightness(color_at(tab, gap)) > 170
  expect brightness(color_at(tab, tassel)) < 130
  expect brightness(color_at(tab, leg)) < 80

  rail = color_at(tab, vec2(720, -140))
  expect rail.g > rail.r

  (sunlit, shaded) = (color_at(tab, vec2(740, 40)), color_at(tab, vec2(20, 690)))
  expect sunlit.r > sunlit.b + 40 and brightness(sunlit) > brightness(shaded) + 60
}

// Every visit begins alike, so a new World says where things should be in the first picture.
test "loose hair, fur, lint and crumbs are drawn where they lie" {
  set_time_limit(300s)
  tab = open_world()
  look(tab)
  litter = World(1.6).litter
  for kind in [Kind.hair, :fur, :lint, :crumb] {
    var places = List<Vec2>()
    for number, body in litter.bodies {
      clump = litter.ledger.floor[number].clump
      if clump.is_loose() and clump.seed.kind == kind and body.at.y > 450 {
        places.push(body.at + body.curls[0].turned(body.turn).point(0.5).xy())
      }
    }

    on = places[..6].sum(place => brightest_near(tab, place))
    beside = places[..6].sum(place => brightest_near(tab, place + vec2(0, -24)))
    expect on > beside + 6 * 8
  }
}

test "a dust bunny is a pale ball of fibers, whose shadow falls away from the sun" {
  set_time_limit(300s)
  tab = open_world()
  look(tab)
  world = World(1.6)
  number = world.litter.bunnies().max_by(bunny => world.litter.clump(bunny).size())
    else panic("there are bunnies")
  body = world.litter.bodies[number]
  downlight = world.room.downlight(body.at) * body.radius

  expect roughness(tab, body.at) > 3

  // Sunlit oak can be nearly as bright as fluff, but has far less blue in it.
  expect color_at(tab, body.at).b > color_at(tab, body.at - downlight * 2).b + 35
  expect brightness(color_at(tab, body.at + downlight * 1.6))
    < brightness(color_at(tab, body.at + downlight * 5)) - 8
}

test "each sock is drawn in its own color, and rubbing one sheds that color and charges the hand" {
  set_time_limit(300s)
  tab = open_world()
  look(tab)
  [red, blue, gold, green] = World(1.6).socks
      .map(sock => color_at(tab, sock.place_of(vec2(-105, -14))))
    else panic("there are four socks")
  expect red.r > red.g * 2 and blue.b > blue.r * 2
  expect gold.r > gold.g > gold.b * 2 and green.g > green.r * 2

  beside_sock = vec2(330, 490)
  expect red_pixels(tab, beside_sock, 5) == 0
  rub(tab, red_sock, 36)

  // The hand is now negative, so it draws the red wool off the sock, and blue signs surround it.
  point_at(tab, beside_sock)
  wait(1500ms)
  look(tab)
  expect red_pixels(tab, beside_sock, 5) > 1
  far_corner = vec2(1330, 150)
  is_blue_sign =
    colors_around(tab, far_corner, 5).any(color => color.b > 200 and color.b > color.r + 30)
  expect not is_blue_sign
  point_at(tab, far_corner)
  wait(400ms)
  look(tab)
  expect colors_around(tab, far_corner, 5).any(color => color.b > 200 and color.b > color.r + 30)
}

test "a sock that's rubbed for long enough throws sparks" {
  set_time_limit(300s)
  tab = open_world()
  rub(tab, vec2(1080, 360), 24)
  point_at(tab, vec2(1110, 335))
  tab.pointer_down()

  // Nothing else that's under the sofa is white hot.
  var white_pixels = 0
  for k in 0..5 {
    point_at(tab, vec2(if k % 2 == 0 { 1010 } else { 1150 }, 360))
    wait(60ms)
    look(tab)
    white_pixels += colors_around(tab, vec2(1080, 360), 5)
      .count(color => min(color.r, color.b) > 235)
  }

  expect white_pixels > 5
}

test "a draft shows as streaks of dust" {
  set_time_limit(300s)
  tab = open_world()
  (from, to) = (vec2(1340, 520), vec2(1340, 140))
  look(tab)
  still = colors_around(tab, vec2(1340, 260), 5).count(color => color.b > 75)

  point_at(tab, from)
  tab.pointer_down()
  for k in 1..=8 {
    point_at(tab, from.mix(to, F32(k) / 8))
    wait(50ms)
  }

  look(tab)
  expect colors_around(tab, vec2(1340, 260), 5).count(color => color.b > 75) > still + 10
}

test "the score and the name tag follow the largest bunny" {
  set_time_limit(300s)
  tab = open_world()
  wait(120ms)
  world = World(1.6)
  litter = world.litter
  largest = world.leader() else panic("there are bunnies")
  expect tab.texts(parts.score)
    == ["Third prize {litter.clump(largest).size()} of 300 fibers 0 of 2 colors"]
  expect tab.count(css(".score .lacking")) == 6
  expect tab.has_text(parts.hint, "Move to make a draft")

  expect (place_of_tag(tab).x - litter.bodies[largest].at.x).abs() < 4

  point_at(tab, vec2(1110, 335))
  wait(200ms)
  expect tab.count(css("canvas.over-sock")) == 1

  rub(tab, red_sock, 24)
  expect tab.texts(parts.hint) == ["Your hand is charged, so fluff will follow it."]
}

test "a click on a bunny unravels it into a tree, which can be left in pieces" {
  set_time_limit(300s)
  world = World(1.6)
  number = world.leader() else panic("there are bunnies")
  expected = Exhibit(:floor(number), world.litter.clump(number), world.litter.bodies[number])
  (stand, pieces) = (expected.stand(world.room), expected.clump.arrivals.size)

  tab = open_world()
  point_at(tab, expected.body.at)
  tab.pointer_down()
  tab.pointer_up()
  wait(6s)
  look(tab)
  expect tab.is_visible("Picked off: {pieces} of {pieces} pieces")
  (curtain, cushion) = (color_at(tab, vec2(30, 680)), color_at(tab, stand.ball + vec2(-95, 45)))
  expect curtain.g > curtain.r and brightness(curtain) < 40 and cushion.r > cushion.g * 2

  trunk = stand.place_of(vec2(0, 0.09), 6)
  leaves = expected.tree.leaves[..12].map(leaf => stand.place_of(leaf.at, 6))
  expect brightness(color_at(tab, trunk)) > 100
  expect leaves.count(leaf => brightest_near(tab, leaf) > 85) >= 10

  // The panel's figures are the clump's own, and a click on a leaf finds that fiber's row.
  clump = expected.clump
  expect tab.has_text(parts.totals, "{clump.size()} fibers, {clump.weight} mg")
  expect tab.texts(parts.contents)
    == outline.tally(clump.fibers).map(((kind, count)) => "{kind.label} × {count}")
  click_leaf(tab, expected, 0, seconds: 6)
  expect tab.texts(parts.chosen_row) == ["{clump.seed.kind.label} began it"]

  // With the slider at nothing, the tree winds back into the ball.
  tab.type("Pieces picked off", "0")
  wait(5s)
  look(tab)
  expect leaves.all(leaf => brightest_near(tab, leaf) < 70)
  expect brightness(color_at(tab, stand.ball)) > 100 and tab.is_disabled("Leave it in pieces")

  tab.type("Pieces picked off", "{pieces}")
  tab.click("Leave it in pieces")
  wait(200ms)
  expect tab.texts(parts.tag) != [names.name_of(expected.clump)] and tab.count(parts.tag) == 1
}

test "the leader can be opened from its button, traced by a row, and put back whole" {
  set_time_limit(300s)
  tab = open_world()
  wait(120ms)
  [name] = tab.texts(parts.tag) else panic("there's one tag")
  tab.click("Pick {name} apart")
  wait(200ms)
  expect tab.texts(parts.name) == [name]
  totals = tab.texts(parts.totals)
  expect tab.is_disabled("Leave it in pieces")
  wait(1s)
  expect not tab.is_disabled("Leave it in pieces")

  row = parts.row(2)
  tab.click(row)
  wait(200ms)
  expect tab.attribute(row, "aria-selected") == "true"

  tab.click("Put it back whole")
  wait(60ms)
  expect tab.count(role(:dialog)) == 0
  tab.click("Pick {name} apart")
  wait(200ms)
  expect tab.texts(parts.totals) == totals
}

test "an exhibit gives the four measures, and leaves the fibers that its slider said it would" {
  set_time_limit(300s)
  tab = open_world()
  wait(120ms)
  [name] = tab.texts(parts.tag) else panic("there's one tag")
  tab.click("Pick {name} apart")
  wait(1200ms)

  // That's a bulk of 600 in 186 mg, or nearly 3.23.
  expect tab.texts(parts.contents) == ["lint × 42", "hair × 18", "ferret fur × 18", "crumb × 6"]
  expect tab.texts(css(".measures li"))
    == ["Airiness 3.22", "Crumbs 7%", "Commonest wool 0%", "Bunnies joined 0"]
  expect tab.texts(parts.slider_forecast) == ["The slider would leave 1 fiber, holding no award."]

  tab.type("Pieces picked off", "9")
  left = tab.texts(parts.slider_forecast)[0].words().list()[4]
  tab.click("Leave it in pieces")
  wait(120ms)
  expect left != "84"
    and tab.texts(parts.score) == ["Third prize {left} of 300 fibers 0 of 2 colors"]
}

test "however an exhibit is closed, the keyboard goes on from the button that opened it" {
  set_time_limit(300s)
  tab = open_world()
  wait(120ms)
  tab.focus(parts.leader_button)
  for way_out in ["Escape", "Put it back whole", "Leave it in pieces"] {
    tab.press("enter")
    wait(1200ms)
    if way_out == "Escape" { tab.press("escape") } else { tab.press_in(way_out, "enter") }
    wait(200ms)
    expect tab.count(role(:dialog)) == 0 and tab.is_focused(parts.leader_button)
  }
}

test "two prize specimens are grown and rolled out, and each is shown with its ribbon and tree" {
  set_time_limit(900s)
  tab = open_world()
  name = grow_a_prize(tab)
  roll_out(tab)
  wait(6s)
  look(tab)
  expect tab.texts(parts.heading) == ["{name} Third prize"]
  expect tab.count(role(:treeitem)) > 5

  // The specimen has a dark eye and a pale ear, with the ribbon beside it and the crown above.
  expect colors_around(tab, vec2(476, 552), 3).count(color => brightness(color) < 70) > 8
  expect colors_around(tab, vec2(455, 415), 2).count(color => brightness(color) > 90) > 200
  expect colors_around(tab, vec2(680, 608), 4)
      .count(color => color.r > 170 and color.r > color.b * 2)
    > 60
  crown = List.filled_by(120, k => color_at(tab, vec2(150 + F32(k) * 6, -30)))
  expect crown.count(color => brightness(color) > 90) > 15

  // It has left the floor for the shelf, from which it can be shown again.
  tab.click("Back under the sofa")
  wait(200ms)
  expect tab.texts(parts.tag) != [name]
  tab.click("Third prize: {name}")
  wait(200ms)
  expect tab.texts(parts.name) == [name]
  tab.click("Back under the sofa")
  wait(200ms)
  expect tab.is_focused("Third prize: {name}")

  // The next prize gets a button of its own.
  second_name = grow_a_prize(tab, socks: [vec2(1080, 360), vec2(1250, 590)])
  roll_out(tab)
  expect second_name != name and tab.texts(parts.name) == [second_name]
  for shown in [name, second_name] {
    tab.click("Back under the sofa")
    wait(200ms)
    tab.click("Third prize: {shown}")
    wait(200ms)
    expect tab.texts(parts.name) == [shown]
  }
}

test "the ferret comes in, with pale fur, a dark tail and a masked face" {
  set_time_limit(300s)
  var world = World(1.6)
  for _ in 0..570 { world.step() }
  ferret = world.rounds.ferret

  tab = open_world()
  look(tab)
  (floor_at_body, floor_at_tail) = (color_at(tab, ferret.spine[2]), color_at(tab, ferret.spine[11]))
  wait(9350ms)
  look(tab)
  expect brightness(color_at(tab, ferret.spine[2])) > brightness(floor_at_body) + 25
  expect brightness(color_at(tab, ferret.spine[11])) < brightness(floor_at_tail) - 25
  expect roughness(tab, ferret.spine[5]) > 4

  // The muzzle is well ahead of the neck, whose fur is pale too.
  facing = direction(ferret.heading)
  (mask, muzzle) = (ferret.head() + facing * 26, ferret.head() + facing * 46)
  expect colors_around(tab, mask, 2).count(color => brightness(color) < 70) > 30
  expect colors_around(tab, muzzle, 1.5).count(color => color.g > 135) > 30
}

test "the ferret's prey wears its name and a mark for as long as the hint warns of it" {
  set_time_limit(900s)
  tab = open_world()
  name = grow_a_prize(tab)

  // The pointer rests where it stays in the window at every size, since leaving counts as play.
  point_at(tab, vec2(20, 300))
  for _ in 0..200 {
    if tab.has_text(parts.hint, "The ferret") { break }
    expect tab.count(parts.prey_mark) == 0
    wait(1s)
  }

  // It's the leader, which has been left for a minute.
  expect tab.texts(parts.hint)
    == ["The ferret has its eye on {name}. Poke the ferret to shoo it away."]
  expect tab.texts(parts.prey_mark) == [name] and tab.count(css(".prey svg")) == 1
  expect tab.count(parts.tag) == 0

  // All of the mark shows, even in a window that's hardly wider than it is.
  for width in [170, 320, 720] {
    tab.resize(width, 450)
    wait(60ms)
    expect is_inside(tab.bounding_box(css(".prey span")), window_of(width, 450))
  }

  // The ferret spares the leader once the viewer is back, and its tag is below where the mark was.
  mark = tab.bounding_box(parts.prey_mark)
  point_at(tab, vec2(30, 600))
  wait(200ms)
  expect tab.count(parts.prey_mark) == 0 and tab.texts(parts.tag) == [name]
  expect not tab.has_text(parts.hint, "The ferret")
  tag = tab.bounding_box(parts.tag)
  expect (tag.x + tag.width / 2 - mark.x - mark.width / 2).abs() < 10 and 50 < tag.y - mark.y < 150
}

test "a slipper passes in front of the gap, and darkens it" {
  set_time_limit(300s)
  tab = open_world()
  wait(26800ms)
  look(tab)
  color = color_at(tab, vec2(Room(1.6, 26.9).right.x, -50))
  expect brightness(color) < 130 and color.r > color.g + 25
}

test "a finger goes on rubbing a sock though another rests on the screen, or brushes it" {
  set_time_limit(300s)
  tab = open_world()
  tab.finger_down(parts.canvas, 10.0, 150.0, finger: 2)
  tab.finger_down(parts.canvas, 180.0, 272.0)
  for k in 0..12 {
    tab.finger_move(parts.canvas, if k % 2 == 0 { 145.0 } else { 215.0 }, 272.0)
    wait(130ms)
    if k == 0 {
      tab.finger_down(parts.canvas, 700.0, 150.0, finger: 3)
      tab.finger_up(finger: 3)
    }
  }

  expect tab.texts(parts.hint) == ["Your hand is charged, so fluff will follow it."]
}

test "the picture comes back after the GPU has been taken away" {
  set_time_limit(300s)
  tab = open_world()
  wait(100ms)
  tab.lose_gpu(missing_for: 1s)
  wait(3s)
  look(tab)
  expect brightness(color_at(tab, vec2(704, -25))) > 170
}

test "on a phone, the words fit the screen and keep off the fringe" {
  set_time_limit(300s)
  tab = open_world()
  tab.resize(390, 800)
  wait(200ms)
  (banner, score, hint) =
    (tab.bounding_box(css("header")), tab.bounding_box(parts.score), tab.bounding_box(parts.hint))
  expect banner.height < 36.0
    and not score.overlaps(hint)
    and not tab.overflows_horizontally(parts.score)
}

test "all of the score shows in a window that's 320 pixels wide" {
  set_time_limit(300s)
  tab = open_world()
  tab.resize(320, 640)
  wait(200ms)
  expect tab.bounding_boxes(css(".score > *")).all(part => is_inside(part, window_of(320, 640)))
}

// The longest score is about 35 pixels wider than the first, so a window that's narrower by more
// than that stands in for it.
test "in a window of any width, all of the score shows, and the hint keeps off it" {
  set_time_limit(300s)
  tab = open_world()
  for width in reverse 260..=980 by 20 {
    tab.resize(width, 640)
    wait(60ms)
    expect tab.bounding_boxes(css(".score span"))
      .all(part => is_inside(part, window_of(width, 640)))
    expect not tab.bounding_box(parts.score).overlaps(tab.bounding_box(parts.hint))
  }
}

test "without a GPU, the page says what it needs" {
  expect open_tab("/").is_visible("This page needs WebGPU.")
}
