// A clump that has been lifted out to be looked at, and unravels into the tree of its history.
import shading { Vec2, cos, sin, smoothstep, vec2 }
import ../motion/body { Body }
import ../room { Room }
import ../rules/awards { Awards }
import ../rules/clump { Clump }
import ../rules/ledger { Number }
import ./tree { Span, Tree }

const lifting_seconds: F32 = 0.9
const unravelling_seconds: F32 = 3.0
const flying_seconds: F32 = 1.2

// The shelf has the prizes from earlier visits and then those won in this one.
pub type ShelfSlot = earlier(Size) | won(Size)

// Where an exhibit came from.
pub type Origin = floor(Number) | shelf(ShelfSlot)

// A bunny on the floor may hold awards too, but it isn't a prize until it has been rolled out.
pub fn Origin.is_prize(self) -> Bool { self is :shelf(_) }

// `flown` says how far each arrival has gone toward its branch, from 0.0 to 1.0. The viewer has
// asked for the last `picked` of them to come off, and so far `loosened` have. `clicks` counts
// those on the tree, so that the page can tell when the same leaf has been chosen again.
pub type Exhibit {
  pub readonly origin: Origin,
  pub readonly clump: Clump,
  pub readonly body: Body,
  pub readonly tree: Tree,
  pub readonly flown: List<F32>,
  pub readonly seconds: F32 = 0,
  pub picked: Size,
  pub chosen: Span? = none,
  pub readonly clicks: Size = 0,
  loosened: F32 = 0,
}

pub fn Exhibit.new(origin: Origin, clump: Clump, body: Body) -> Exhibit {
  require not clump.is_loose()

  Exhibit {
    origin,
    clump,
    body: Body { ..body, velocity: Vec2.zero() },
    tree: Tree.of(clump),
    flown: List.filled(clump.arrivals.size, F32(0)),
    picked: clump.arrivals.size,
  }
}

pub fn Exhibit.awards(self) -> read Awards { @body.awards }

// How far it has come from the floor to its stand, from 0.0 to 1.0.
pub fn Exhibit.lifted(self) -> F32 { smoothstep(0, lifting_seconds, @seconds) }

pub fn Exhibit.is_on_stand(self) -> Bool { @seconds >= lifting_seconds }

pub fn Exhibit.step(edit self, seconds: F32) {
  @seconds += seconds
  @body.wind_up(@clump, 0, seconds * 2)
  if not @is_on_stand() { return }

  most = F32(@flown.size) * seconds / unravelling_seconds
  @loosened += (F32(@picked) - @loosened).clamp(-most, most)
  count = @flown.size
  for k, edit progress in @flown {
    is_off = F32(count - k) <= @loosened + 0.5
    progress = (progress + (if is_off { seconds } else { -seconds }) / flying_seconds).clamp(0, 1)
  }
}

// Where the exhibit stands in the picture. The panel beside it takes the rest: style.css has the
// same shares of the window. `size` is the tree's reach to either side, and its height.
pub data Stand { ball: Vec2, root: Vec2, size: Vec2 }

pub fn Exhibit.stand(self, room: Room) -> Stand {
  view = room.camera()
  area = view.size * (if view.size.x > view.size.y { vec2(0.7, 1) } else { vec2(1, 0.55) })
  ball = view.top_left + vec2(area.x / 2, area.y - @body.radius - 75)
  root = ball - vec2(0, @body.radius * 0.5)

  // A small clump has a small tree.
  fullness = min(0.62 + F32(@clump.size()) / 260, 1.0)
  height = (root.y - view.top_left.y - 55) * fullness
  Stand { ball, root, size: vec2(min(area.x / 2 - 45, height * 0.85), height) }
}

// Awards stand clear of the ball, to its right and its left in turn, from the cushion up.
pub fn Exhibit.place_of_award(self, stand: Stand, k: Size) -> Vec2 {
  side: F32 = if k % 2 == 0 { 1 } else { -1 }
  stand.ball + vec2(side * (@body.radius * 1.2 + 55), @body.radius * 0.6 - F32(k / 2) * 140)
}

// The place in the picture for a place in the tree. The crown is a fan on top of a bare trunk.
pub fn Stand.place_of(self, in_tree: Vec2, time: F32) -> Vec2 {
  (angle, reach) = (in_tree.x * 1.75 + sin(time * 0.7 + in_tree.x * 3) * 0.012, in_tree.y)
  rise = cos(angle) * reach * 0.62 + (1 - (1 - reach).powi(2)) * 0.38
  @root + vec2(sin(angle) * reach, -rise) * @size
}

// Chooses the leaf at a point in the window, or nothing if there's none there.
pub fn Exhibit.click(edit self, uv: Vec2, room: Room) {
  @chosen = @leaf_at(room.from_window(uv), room)
  @clicks += 1
}

// The fiber whose leaf is at a place in the picture, if there is one.
fn Exhibit.leaf_at(self, at: Vec2, room: Room) -> Span? {
  stand = @stand(room)
  var nearest: Span? = none, least: F32 = 40
  for k, leaf in @tree.leaves {
    distance = (stand.place_of(leaf.at, @seconds) - at).length()
    if distance < least and @flown[leaf.piece] == 1 {
      (nearest, least) = (Span { start: k, size: 1 }, distance)
    }
  }

  nearest
}
