// Steps and questions for the page's tests. Places are in the world's millimeters.
import shading { Vec2, vec2 }
import test_tabs { BoundingBox, BrowserTab, TestColor, becomes_true, open_blank_tab, role, wait }
import ./history/exhibit { Exhibit }
import ./history/helpers as histories
import ./history/record
import ./parts
import ./room { Room }
import ./rules/clump { Clump }

// ## Pixels and millimeters

pub fn window_of(width: Int, height: Int) -> BoundingBox {
  BoundingBox { x: 0, y: 0, width: F64(width), height: F64(height) }
}

// A tab starts at this size, at which a pixel is 2 mm.
const usual_window = window_of(720, 450)

pub fn room_in(window: BoundingBox) -> Room { Room(F32(window.width / window.height), 0) }

fn millimeters_a_pixel(window: BoundingBox) -> F64 { F64(room_in(window).size.x) / window.width }

pub fn pixel_at(place: Vec2, window: BoundingBox = usual_window) -> (F64, F64) {
  (offset, scale) = (place - room_in(window).camera().top_left, millimeters_a_pixel(window))
  (F64(offset.x) / scale, F64(offset.y) / scale)
}

// The middle of the name tag's top edge, which is just below the leader.
pub fn place_of_tag(tab: BrowserTab) -> Vec2 {
  tag = tab.bounding_box(parts.tag)
  offset = vec2(F32(tag.x + tag.width / 2), F32(tag.y)) * F32(millimeters_a_pixel(usual_window))
  room_in(usual_window).camera().top_left + offset
}

// `slack` is how many pixels it may stick out by.
pub fn is_inside(inner: BoundingBox, outer: BoundingBox, slack: F64 = 0) -> Bool {
  inner.x >= outer.x - slack
    and inner.y >= outer.y - slack
    and inner.x + inner.width <= outer.x + outer.width + slack
    and inner.y + inner.height <= outer.y + outer.height + slack
}

// ## Opening the page

// The software GPU is slow, so the tab draws only when a test asks to look.
pub fn open_world(has_touch_screen: Bool = false) -> BrowserTab {
  tab = open_blank_tab()
  if has_touch_screen { tab.add_touch_screen() }
  tab.add_gpu()
  tab.resize(720, 450)
  tab.set_frame_rate(20)
  tab.set_gpu_drawing(false)
  tab.visit("/")
  wait(60ms)
  tab
}

// Stores these as if they had been won in the year 2286, and the clock had since been set back.
pub fn stock(tab: BrowserTab, texts: [Text]) {
  for k, text in texts {
    tab.store_file("prizes/{(10_000_000_000_000 + k).zero_pad(17)}-old", text.bytes)
  }
}

pub fn reload(tab: BrowserTab, prizes: Int) {
  tab.reload()
  expect becomes_true(5s, () => tab.count(parts.prize_buttons) == prizes)
  wait(200ms)
  expect tab.count(parts.prize_buttons) == prizes and tab.count(role(:dialog)) == 0
}

// Starts a new visit, which finds these clumps saved as prizes.
pub fn reload_with(tab: BrowserTab, prizes: [Clump]) {
  stock(tab, prizes.map(clump => record.write(histories.specimen_of(clump))))
  reload(tab, prizes.size)
}

// ## Looking at the picture

pub fn look(tab: BrowserTab) {
  tab.set_gpu_drawing(true)
  wait(60ms)
  tab.set_gpu_drawing(false)
}

pub fn color_at(tab: BrowserTab, place: Vec2, window: BoundingBox = usual_window) -> TestColor {
  (x, y) = pixel_at(place, window: window)
  tab.color_at(parts.canvas, x, y)
}

pub fn brightness(color: TestColor) -> Int { (color.r + color.g + color.b) / 3 }

// The brightest of the pixels that are next to a place, for things as thin as a hair.
pub fn brightest_near(tab: BrowserTab, place: Vec2) -> Int {
  [vec2(0, 0), vec2(2, 0), vec2(-2, 0), vec2(0, 2), vec2(0, -2)]
      .map(by => brightness(color_at(tab, place + by)))
      .max()
    else 0
}

pub fn colors_around(tab: BrowserTab, place: Vec2, spacing: F32) -> List<TestColor> {
  List.filled_by(289, k => color_at(tab, place + vec2(F32(k % 17 - 8), F32(k / 17 - 8)) * spacing))
}

// How many of a grid of pixels around a place are red or pink, which oak never is.
pub fn red_pixels(tab: BrowserTab, around: Vec2, spacing: F32) -> Int {
  colors_around(tab, around, spacing)
    .count(color => color.r > color.g * 3 / 2 and color.b > color.g * 5 / 6)
}

// How much the pixels around a place differ from their neighbors. Fibers make a surface rough.
pub fn roughness(tab: BrowserTab, place: Vec2) -> Int {
  levels = colors_around(tab, place, 2).map(brightness)
  List.filled_by(levels.size - 1, k => (levels[k + 1] - levels[k]).abs()).sum() / levels.size
}

// ## Playing

pub const red_sock = vec2(360, 365)
pub const gold_sock = vec2(200, 595)

pub fn point_at(tab: BrowserTab, place: Vec2) {
  (x, y) = pixel_at(place)
  tab.point_at(parts.canvas, x, y)
}

pub fn rub(tab: BrowserTab, place: Vec2, strokes: Int, dragged_to: Vec2? = none) {
  point_at(tab, place)
  tab.pointer_down()
  for k in 0..strokes {
    point_at(tab, (dragged_to else place) + vec2(if k % 2 == 0 { -70 } else { 70 }, 0))
    wait(130ms)
  }

  tab.pointer_up()
}

// Presses just behind the leading bunny, which it finds by its name tag, and sweeps through it.
pub fn herd(tab: BrowserTab, toward: Vec2) {
  from = place_of_tag(tab) - vec2(0, 90)
  heading = (toward - from).normalize_or_zero()
  point_at(tab, (from - heading * 60).max(vec2(10, 0)).min(vec2(1430, 650)))
  tab.pointer_down()
  for k in 1..=6 {
    if tab.count(role(:dialog)) > 0 { break }
    point_at(tab, (from + heading * (F32(k) * 45 - 60)).max(vec2(4, -170)).min(vec2(1436, 716)))
    wait(100ms)
  }

  tab.pointer_up()
}

// Rubs the socks at these places, herds the leader until it has a ribbon, and returns its name.
pub fn grow_a_prize(tab: BrowserTab, socks: [Vec2] = [red_sock, gold_sock]) -> Text {
  for place in socks { rub(tab, place, 26) }
  corners = [vec2(280, 480), vec2(280, 480), vec2(1100, 400), vec2(720, 550)]
  for k in 0..60 {
    if tab.is_visible("Roll it out here") { break }
    herd(tab, corners[k / 2 % 4])
  }

  expect tab.has_text(parts.hint, "Third prize is yours")
  [name] = tab.texts(parts.tag) else panic("there's one tag")
  name
}

pub fn roll_out(tab: BrowserTab) {
  for _ in 0..20 {
    if tab.count(role(:dialog)) == 0 { herd(tab, vec2(720, -60)) }
  }
}

// Wins the first prize of a visit, which is left on show.
pub fn win_a_prize(tab: BrowserTab) {
  _ = grow_a_prize(tab)
  roll_out(tab)
  expect tab.is_visible("Back under the sofa")
}

// All that the exhibit says: its name, awards, figures, contents and the rows that are in sight.
pub fn read_and_close(tab: BrowserTab) -> Text {
  [words] = tab.texts(parts.panel) else panic("something is on show")
  tab.click("Back under the sofa")
  wait(200ms)
  words
}

// The tree sways a little, so `seconds` is about how long it has been on show.
pub fn click_leaf(tab: BrowserTab, shown: Exhibit, fiber: Size, seconds: F32) {
  window = tab.bounding_box(parts.canvas)
  leaf = shown.stand(room_in(window)).place_of(shown.tree.leaves[fiber].at, seconds)
  (x, y) = pixel_at(leaf, window: window)
  tab.point_at(parts.stage, x, y)
  tab.pointer_down()
  tab.pointer_up()
  wait(120ms)
}
