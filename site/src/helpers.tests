// Steps and questions for the page's tests. Places are in the world's millimeters.
import shading { Vec2, vec2 }
import test_tabs {
  BoundingBox, BrowserTab, TestColor, becomes_true, css, open_blank_tab, role, wait,
}

// The software GPU is slow, so the tab draws only when a test asks to look.
pub fn open_world(has_touch_screen: Bool = false) -> BrowserTab {
  tab = open_blank_tab()
  if has_touch_screen { tab.add_touch_screen() }
  tab.add_gpu()
  tab.resize(720, 450)
  tab.set_frame_rate(20)
  tab.set_gpu_drawing(false)
  tab.visit("/")
  wait(60ms)
  tab
}

pub fn look(tab: BrowserTab) {
  tab.set_gpu_drawing(true)
  wait(60ms)
  tab.set_gpu_drawing(false)
}

// The window shows 1440 by 900 millimeters, of which the top 180 are the sofa.
pub fn color_at(tab: BrowserTab, place: Vec2) -> TestColor {
  tab.color_at(css("canvas"), F64(place.x) / 2.0, F64(place.y + 180) / 2.0)
}

pub fn is_within(box: BoundingBox, width: Int, height: Int) -> Bool {
  box.x >= 0
    and box.y >= 0
    and box.x + box.width <= F64(width)
    and box.y + box.height <= F64(height)
}

pub fn brightness(color: TestColor) -> Int { (color.r + color.g + color.b) / 3 }

pub fn point_at(tab: BrowserTab, place: Vec2) {
  tab.point_at(css("canvas"), F64(place.x) / 2.0, F64(place.y + 180) / 2.0)
}

// The brightest of the pixels that are next to a place, for things as thin as a hair.
pub fn brightest_near(tab: BrowserTab, place: Vec2) -> Int {
  [vec2(0, 0), vec2(2, 0), vec2(-2, 0), vec2(0, 2), vec2(0, -2)]
      .map(by => brightness(color_at(tab, place + by)))
      .max()
    else 0
}

pub fn colors_around(tab: BrowserTab, place: Vec2, spacing: F32) -> List<TestColor> {
  List.filled_by(289, k => color_at(tab, place + vec2(F32(k % 17 - 8), F32(k / 17 - 8)) * spacing))
}

// How many of a grid of pixels around a place are red or pink, which oak never is.
pub fn red_pixels(tab: BrowserTab, around: Vec2, spacing: F32) -> Int {
  colors_around(tab, around, spacing)
    .count(color => color.r > color.g * 3 / 2 and color.b > color.g * 5 / 6)
}

pub fn rub(tab: BrowserTab, place: Vec2, strokes: Int, dragged_to: Vec2? = none) {
  point_at(tab, place)
  tab.pointer_down()
  for k in 0..strokes {
    point_at(tab, (dragged_to else place) + vec2(if k % 2 == 0 { -70 } else { 70 }, 0))
    wait(130ms)
  }

  tab.pointer_up()
}

// Presses just behind the leading bunny, which it finds by its name tag, and sweeps through it.
pub fn herd(tab: BrowserTab, toward: Vec2) {
  tag = tab.bounding_box(css(".tag"))
  from = vec2(F32(tag.x * 2.0 + tag.width), F32(tag.y * 2.0) - 180 - 90)
  heading = (toward - from).normalize_or_zero()
  point_at(tab, (from - heading * 60).max(vec2(10, 0)).min(vec2(1430, 650)))
  tab.pointer_down()
  for k in 1..=6 {
    if tab.count(role(:dialog)) > 0 { break }
    point_at(tab, (from + heading * (F32(k) * 45 - 60)).max(vec2(4, -170)).min(vec2(1436, 716)))
    wait(100ms)
  }

  tab.pointer_up()
}

// How much the pixels around a place differ from their neighbors. Fibers make a surface rough.
pub fn roughness(tab: BrowserTab, place: Vec2) -> Int {
  levels = colors_around(tab, place, 2).map(brightness)
  List.filled_by(levels.size - 1, k => (levels[k + 1] - levels[k]).abs()).sum() / levels.size
}

// Rubs the socks at these places, herds the leader until it has a ribbon, and returns its name.
pub fn grow_a_prize(tab: BrowserTab, socks: [Vec2]) -> Text {
  for place in socks { rub(tab, place, 26) }
  corners = [vec2(280, 480), vec2(280, 480), vec2(1100, 400), vec2(720, 550)]
  for k in 0..60 {
    if tab.is_visible("Roll it out here") { break }
    herd(tab, corners[k / 2 % 4])
  }

  expect tab.has_text(css(".hint"), "Third prize is yours")
  [name] = tab.texts(css(".tag")) else panic("there's one tag")
  name
}

pub fn roll_out(tab: BrowserTab) {
  for _ in 0..20 {
    if tab.count(role(:dialog)) == 0 { herd(tab, vec2(720, -60)) }
  }
}

// Wins the first prize of a visit, which is left on show.
pub fn win_a_prize(tab: BrowserTab) {
  _ = grow_a_prize(tab, [vec2(360, 365), vec2(200, 595)])
  roll_out(tab)
  expect tab.is_visible("Back under the sofa")
}

// Stores these as if they had been won in the year 2286, and the clock had since been set back.
pub fn stock(tab: BrowserTab, texts: [Text]) {
  for k, text in texts {
    tab.store_file("prizes/{(10_000_000_000_000 + k).zero_pad(17)}-old", text.bytes)
  }
}

pub fn reload(tab: BrowserTab, prizes: Int) {
  tab.reload()
  expect becomes_true(5s, () => tab.count(css("nav button")) == prizes)
  wait(200ms)
  expect tab.count(css("nav button")) == prizes and tab.count(role(:dialog)) == 0
}
