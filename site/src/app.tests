import shading { Vec2, vec2 }
import test_tabs { BrowserTab, TestColor, css, open_blank_tab, open_tab, wait }

import ./rules/fiber { Kind }
import ./world { World }

with test_tabs

const width = 720
const height = 450

// The software GPU is slow, so the tab draws only when a test asks to look.
fn open_world() -> BrowserTab {
  tab = open_blank_tab()
  tab.add_gpu()
  tab.resize(width, height)
  tab.set_gpu_drawing(false)
  tab.visit("/")
  tab
}

fn look(tab: BrowserTab) {
  tab.set_gpu_drawing(true)
  wait(40ms)
  tab.set_gpu_drawing(false)
}

// The window shows 1440 by 900 millimeters, of which the top 180 are the sofa.
fn color_at(tab: BrowserTab, place: Vec2) -> TestColor {
  tab.color_at(css("canvas"), F64(place.x) / 2.0, F64(place.y + 180) / 2.0)
}

fn brightness(color: TestColor) -> Int { (color.r + color.g + color.b) / 3 }

fn point_at(tab: BrowserTab, place: Vec2) {
  tab.point_at(css("canvas"), F64(place.x) / 2.0, F64(place.y + 180) / 2.0)
}

test "the sun shines through a gap in the sofa's fringe, onto a wooden floor" {
  set_time_limit(120s)
  tab = open_world()
  look(tab)
  (gap, tassel, leg) = (vec2(704, -25), vec2(500, -25), vec2(158, -25))
  expect brightness(color_at(tab, gap)) > 170
  expect brightness(color_at(tab, tassel)) < 130
  expect brightness(color_at(tab, leg)) < 80

  rail = color_at(tab, vec2(720, -140))
  expect rail.g > rail.r

  (sunlit, shaded) = (color_at(tab, vec2(740, 40)), color_at(tab, vec2(20, 690)))
  expect sunlit.r > sunlit.b + 40 and brightness(sunlit) > brightness(shaded) + 60
}

// The brightest of the pixels that are next to a place, for things as thin as a hair.
fn brightest_near(tab: BrowserTab, place: Vec2) -> Int {
  [vec2(0, 0), vec2(2, 0), vec2(-2, 0), vec2(0, 2), vec2(0, -2)]
      .map(by => brightness(color_at(tab, place + by)))
      .max()
    else 0
}

// Every visit begins alike, so a new World says where things should be in the first picture.
test "loose hair, fur, lint and crumbs are drawn where they lie" {
  set_time_limit(120s)
  tab = open_world()
  look(tab)
  litter = World(1.6).litter
  for kind in [Kind.hair, :fur, :lint, :crumb] {
    var places = List<Vec2>()
    for number, body in litter.bodies {
      clump = litter.ledger.floor[number].clump
      if clump.is_loose() and clump.seed.kind == kind and body.at.y > 450 {
        places.push(body.at + body.curls[0].turned(body.turn).point(0.5).xy())
      }
    }

    on = places[..6].sum(place => brightest_near(tab, place))
    beside = places[..6].sum(place => brightest_near(tab, place + vec2(0, -24)))
    expect on > beside + 6 * 8
  }
}

test "a dust bunny is a pale ball, whose shadow falls away from the sun" {
  set_time_limit(120s)
  tab = open_world()
  look(tab)
  world = World(1.6)
  number = world.litter.bunnies().max_by(bunny => world.litter.clump(bunny).size())
    else panic("there are bunnies")
  body = world.litter.bodies[number]
  downlight = world.room.downlight(body.at) * body.radius

  // Sunlit oak can be nearly as bright as fluff, but has far less blue in it.
  expect color_at(tab, body.at).b > color_at(tab, body.at - downlight * 2).b + 35
  expect brightness(color_at(tab, body.at + downlight * 1.6))
    < brightness(color_at(tab, body.at + downlight * 5)) - 8
}

fn colors_around(tab: BrowserTab, place: Vec2, spacing: F32) -> List<TestColor> {
  List.filled_by(289, k => color_at(tab, place + vec2(F32(k % 17 - 8), F32(k / 17 - 8)) * spacing))
}

// How many of a grid of pixels around a place are red or pink, which oak never is.
fn red_pixels(tab: BrowserTab, around: Vec2, spacing: F32) -> Int {
  colors_around(tab, around, spacing)
    .count(color => color.r > color.g * 3 / 2 and color.b > color.g * 5 / 6)
}

fn rub(tab: BrowserTab, place: Vec2, strokes: Int) {
  point_at(tab, place)
  tab.pointer_down()
  for k in 0..strokes {
    point_at(tab, place + vec2(if k % 2 == 0 { -70 } else { 70 }, 0))
    wait(130ms)
  }

  tab.pointer_up()
}

test "each sock is drawn in its own color, and rubbing one sheds that color and charges the hand" {
  set_time_limit(120s)
  tab = open_world()
  look(tab)
  [red, blue, gold, green] = World(1.6).socks
      .map(sock => color_at(tab, sock.place_of(vec2(-105, -14))))
    else panic("there are four socks")
  expect red.r > red.g * 2 and blue.b > blue.r * 2
  expect gold.r > gold.g > gold.b * 2 and green.g > green.r * 2

  beside_sock = vec2(330, 490)
  expect red_pixels(tab, beside_sock, 5) == 0
  rub(tab, vec2(360, 365), 36)

  // The hand is now negative, so it draws the red wool off the sock, and blue signs surround it.
  point_at(tab, beside_sock)
  wait(1500ms)
  look(tab)
  expect red_pixels(tab, beside_sock, 5) > 1
  far_corner = vec2(1330, 150)
  is_blue_sign =
    colors_around(tab, far_corner, 5).any(color => color.b > 200 and color.b > color.r + 30)
  expect not is_blue_sign
  point_at(tab, far_corner)
  wait(400ms)
  look(tab)
  expect colors_around(tab, far_corner, 5).any(color => color.b > 200 and color.b > color.r + 30)
}

test "the score and the name tag follow the largest bunny" {
  set_time_limit(120s)
  tab = open_world()
  wait(40ms)
  litter = World(1.6).litter
  largest = litter.largest() else panic("there are bunnies")
  expect tab.texts(css(".score"))
    == ["Third prize {litter.clump(largest).size()} of 300 fibers 0 of 2 colors"]
  expect tab.count(css(".score .lacking")) == 6
  expect tab.has_text(css(".hint"), "Move to make a draft")

  tag = tab.bounding_box(css(".tag"))
  expect (F32(tag.x * 2.0 + tag.width) - litter.bodies[largest].at.x).abs() < 4

  rub(tab, vec2(360, 365), 24)
  expect tab.texts(css(".hint")) == ["Your hand is charged, so fluff will follow it."]
}

test "the picture comes back after the GPU has been taken away" {
  set_time_limit(120s)
  tab = open_world()
  wait(100ms)
  tab.lose_gpu(missing_for: 1s)
  wait(3s)
  look(tab)
  expect brightness(color_at(tab, vec2(704, -25))) > 170
}

test "without a GPU, the page says what it needs" {
  expect open_tab("/").is_visible("This page needs WebGPU.")
}
