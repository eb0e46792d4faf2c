import shading { Vec2, direction, vec2 }
import test_tabs { open_tab, role, wait }
import ./helpers {
  brightest_near, brightness, color_at, colors_around, grow_a_prize, look, open_world, point_at,
  red_pixels, red_sock, roll_out, roughness, rub,
}
import ./parts
import ./room { Room }
import ./rules/fiber { Kind }
import ./world { World }

with test_tabs

// ## The picture

test "the sun shines through a gap in the sofa's fringe, onto a wooden floor" {
  set_time_limit(300s)
  tab = open_world()
  look(tab)
  (gap, tassel, leg) = (vec2(704, -25), vec2(500, -25), vec2(158, -25))
  expect brightness(color_at(tab, gap)) > 170
  expect brightness(color_at(tab, tassel)) < 130
  expect brightness(color_at(tab, leg)) < 80

  rail = color_at(tab, vec2(720, -140))
  expect rail.g > rail.r

  (sunlit, shaded) = (color_at(tab, vec2(740, 40)), color_at(tab, vec2(20, 690)))
  expect sunlit.r > sunlit.b + 40 and brightness(sunlit) > brightness(shaded) + 60
}

// Every visit begins alike, so a new World says where things should be in the first picture.
test "loose hair, fur, lint and crumbs are drawn where they lie" {
  set_time_limit(300s)
  tab = open_world()
  look(tab)
  litter = World(1.6).litter
  for kind in [Kind.hair, :fur, :lint, :crumb] {
    var places = List<Vec2>()
    for number, body in litter.bodies {
      clump = litter.ledger.floor[number].clump
      if clump.is_loose() and clump.seed.kind == kind and body.at.y > 450 {
        places.push(body.at + body.curls[0].turned(body.turn).point(0.5).xy())
      }
    }

    on = places[..6].sum(place => brightest_near(tab, place))
    beside = places[..6].sum(place => brightest_near(tab, place + vec2(0, -24)))
    expect on > beside + 6 * 8
  }
}

test "a dust bunny is a pale ball of fibers, whose shadow falls away from the sun" {
  set_time_limit(300s)
  tab = open_world()
  look(tab)
  world = World(1.6)
  number = world.litter.bunnies().max_by(bunny => world.litter.clump(bunny).size())
    else panic("there are bunnies")
  body = world.litter.bodies[number]
  downlight = world.room.downlight(body.at) * body.radius

  expect roughness(tab, body.at) > 3

  // Sunlit oak can be nearly as bright as fluff, but has far less blue in it.
  expect color_at(tab, body.at).b > color_at(tab, body.at - downlight * 2).b + 35
  expect brightness(color_at(tab, body.at + downlight * 1.6))
    < brightness(color_at(tab, body.at + downlight * 5)) - 8
}

test "each sock is drawn in its own color, and rubbing one sheds that color and charges the hand" {
  set_time_limit(300s)
  tab = open_world()
  look(tab)
  [red, blue, gold, green] = World(1.6).socks
      .map(sock => color_at(tab, sock.place_of(vec2(-105, -14))))
    else panic("there are four socks")
  expect red.r > red.g * 2 and blue.b > blue.r * 2
  expect gold.r > gold.g > gold.b * 2 and green.g > green.r * 2

  beside_sock = vec2(330, 490)
  expect red_pixels(tab, beside_sock, 5) == 0
  rub(tab, red_sock, 36)

  // The hand is now negative, so it draws the red wool off the sock, and blue signs surround it.
  point_at(tab, beside_sock)
  wait(1500ms)
  look(tab)
  expect red_pixels(tab, beside_sock, 5) > 1
  far_corner = vec2(1330, 150)
  is_blue_sign =
    colors_around(tab, far_corner, 5).any(color => color.b > 200 and color.b > color.r + 30)
  expect not is_blue_sign
  point_at(tab, far_corner)
  wait(400ms)
  look(tab)
  expect colors_around(tab, far_corner, 5).any(color => color.b > 200 and color.b > color.r + 30)
}

test "a sock that's rubbed for long enough throws sparks" {
  set_time_limit(300s)
  tab = open_world()
  rub(tab, vec2(1080, 360), 24)
  point_at(tab, vec2(1110, 335))
  tab.pointer_down()

  // Nothing else that's under the sofa is white hot.
  var white_pixels = 0
  for k in 0..5 {
    point_at(tab, vec2(if k % 2 == 0 { 1010 } else { 1150 }, 360))
    wait(60ms)
    look(tab)
    white_pixels += colors_around(tab, vec2(1080, 360), 5)
      .count(color => min(color.r, color.b) > 235)
  }

  expect white_pixels > 5
}

test "a draft shows as streaks of dust" {
  set_time_limit(300s)
  tab = open_world()
  (from, to) = (vec2(1340, 520), vec2(1340, 140))
  look(tab)
  still = colors_around(tab, vec2(1340, 260), 5).count(color => color.b > 75)

  point_at(tab, from)
  tab.pointer_down()
  for k in 1..=8 {
    point_at(tab, from.mix(to, F32(k) / 8))
    wait(50ms)
  }

  look(tab)
  expect colors_around(tab, vec2(1340, 260), 5).count(color => color.b > 75) > still + 10
}

test "the ferret comes in, with pale fur, a dark tail and a masked face" {
  set_time_limit(300s)
  var world = World(1.6)
  for _ in 0..570 { world.step() }
  ferret = world.rounds.ferret

  tab = open_world()
  look(tab)
  (floor_at_body, floor_at_tail) = (color_at(tab, ferret.spine[2]), color_at(tab, ferret.spine[11]))
  wait(9350ms)
  look(tab)
  expect brightness(color_at(tab, ferret.spine[2])) > brightness(floor_at_body) + 25
  expect brightness(color_at(tab, ferret.spine[11])) < brightness(floor_at_tail) - 25
  expect roughness(tab, ferret.spine[5]) > 4

  // The muzzle is well ahead of the neck, whose fur is pale too.
  facing = direction(ferret.heading)
  (mask, muzzle) = (ferret.head() + facing * 26, ferret.head() + facing * 46)
  expect colors_around(tab, mask, 2).count(color => brightness(color) < 70) > 30
  expect colors_around(tab, muzzle, 1.5).count(color => color.g > 135) > 30
}

test "a slipper passes in front of the gap, and darkens it" {
  set_time_limit(300s)
  tab = open_world()
  wait(26800ms)
  look(tab)
  color = color_at(tab, vec2(Room(1.6, 26.9).right.x, -50))
  expect brightness(color) < 130 and color.r > color.g + 25
}

test "the picture comes back after the GPU has been taken away" {
  set_time_limit(300s)
  tab = open_world()
  wait(100ms)
  tab.lose_gpu(missing_for: 1s)
  wait(3s)
  look(tab)
  expect brightness(color_at(tab, vec2(704, -25))) > 170
}

test "without a GPU, the page says what it needs" {
  expect open_tab("/").is_visible("This page needs WebGPU.")
}

// ## Playing

test "two prize specimens are grown and rolled out, and each is shown with its ribbon and tree" {
  set_time_limit(900s)
  tab = open_world()
  name = grow_a_prize(tab)
  roll_out(tab)
  wait(6s)
  look(tab)
  expect tab.texts(parts.heading) == ["{name} Third prize"]
  expect tab.count(role(:treeitem)) > 5

  // The specimen has a dark eye and a pale ear, with the ribbon beside it and the crown above.
  expect colors_around(tab, vec2(476, 552), 3).count(color => brightness(color) < 70) > 8
  expect colors_around(tab, vec2(455, 415), 2).count(color => brightness(color) > 90) > 200
  expect colors_around(tab, vec2(680, 608), 4)
      .count(color => color.r > 170 and color.r > color.b * 2)
    > 60
  crown = List.filled_by(120, k => color_at(tab, vec2(150 + F32(k) * 6, -30)))
  expect crown.count(color => brightness(color) > 90) > 15

  // It has left the floor for the shelf, from which it can be shown again.
  tab.click("Back under the sofa")
  wait(200ms)
  expect tab.texts(parts.tag) != [name]
  tab.click("Third prize: {name}")
  wait(200ms)
  expect tab.texts(parts.name) == [name]
  tab.click("Back under the sofa")
  wait(200ms)
  expect tab.is_focused("Third prize: {name}")

  // The next prize gets a button of its own.
  second_name = grow_a_prize(tab, socks: [vec2(1080, 360), vec2(1250, 590)])
  roll_out(tab)
  expect second_name != name and tab.texts(parts.name) == [second_name]
  for shown in [name, second_name] {
    tab.click("Back under the sofa")
    wait(200ms)
    tab.click("Third prize: {shown}")
    wait(200ms)
    expect tab.texts(parts.name) == [shown]
  }
}

test "a finger goes on rubbing a sock though another rests on the screen, or brushes it" {
  set_time_limit(300s)
  tab = open_world()
  tab.finger_down(parts.canvas, 10.0, 150.0, finger: 2)
  tab.finger_down(parts.canvas, 180.0, 272.0)
  for k in 0..12 {
    tab.finger_move(parts.canvas, if k % 2 == 0 { 145.0 } else { 215.0 }, 272.0)
    wait(130ms)
    if k == 0 {
      tab.finger_down(parts.canvas, 700.0, 150.0, finger: 3)
      tab.finger_up(finger: 3)
    }
  }

  expect tab.texts(parts.hint) == ["Your hand is charged, so fluff will follow it."]
}
