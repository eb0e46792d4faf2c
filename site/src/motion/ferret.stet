// The ferret's body, and how it gets about. errands.stet decides where it goes.
import shading { Vec2, direction, mix, sin, vec2 }
import ./socks { distance_to_line }

pub const joint_count = 15
const joint_spacing: F32 = 29.0

// How thick it is at each joint, from the middle of its head to the tip of its tail.
pub const radii: [F32; joint_count] = [24, 26, 29, 33, 35, 37, 39, 40, 37, 25, 15, 15, 14, 11, 5]

// `stride` is the angle that its legs have reached in their cycle. `drowsiness` runs from 0.0 to
// 1.0.
pub data Ferret {
  spine: [Vec2; joint_count],
  heading: F32,
  speed: F32 = 0,
  stride: F32 = 0,
  drowsiness: F32 = 0,
}

// Where it waits out of sight, in the room beyond the gap.
pub fn den(gap: Vec2) -> Vec2 { gap - vec2(0, 700) }

pub fn Ferret.new(at: Vec2) -> Ferret {
  var spine = [at; joint_count]
  for k in 0..joint_count { spine[k].y -= F32(k) * joint_spacing }
  Ferret { spine, heading: 1.57 }
}

pub fn Ferret.head(self) -> Vec2 { @spine[0] }

pub fn Ferret.mouth(self) -> Vec2 { @head() + direction(@heading) * 44 }

// Where each leg leaves the spine, and where its paw is.
pub fn Ferret.legs(self) -> [(Vec2, Vec2); 4] {
  [@leg(3, -1, 0), @leg(3, 1, 0), @leg(8, -1, 3), @leg(8, 1, 3)]
}

fn Ferret.leg(self, joint: Int, side: F32, phase: F32) -> (Vec2, Vec2) {
  forward = (@spine[joint - 1] - @spine[joint]).normalize_or_zero()
  reach = vec2(12 + sin(@stride + phase + side * 0.4) * 30, side * (radii[joint] + 15))
  (@spine[joint], @spine[joint] + reach.rotate(forward) * (1 - @drowsiness * 0.4))
}

// Its ears, its nose and its legs count too.
pub fn Ferret.covers(self, at: Vec2) -> Bool {
  if (at - @head()).length() < 50 or (at - @mouth()).length() < 20 { return true }
  if @legs().any(((hip, paw)) => distance_to_line(at, hip, paw) < 16) { return true }
  for k in 1..joint_count {
    if distance_to_line(at, @spine[k - 1], @spine[k]) < radii[k] + 12 { return true }
  }

  false
}

// Runs toward a place, weaving as it goes, and returns true once it's there. It slows down for a
// sharp turn, so that it can't end up circling its goal.
pub fn Ferret.run_to(edit self, goal: Vec2, pace: F32, seconds: F32) -> Bool {
  (facing, toward) = (direction(@heading), goal - @head())
  turn = facing.cross(toward).atan2(facing.dot(toward))
  wanted = max(pace / (1 + turn * turn * 2), min(pace, 190.0))
  @move(wanted, (turn * 4).clamp(-3.4, 3.4) + sin(@stride * 0.4) * 1.3, seconds)
  toward.length() < 70
}

// Eases toward a speed while it turns by so many radians a second. The body follows the head.
pub fn Ferret.move(edit self, speed: F32, turning: F32, seconds: F32) {
  @speed = mix(@speed, speed, seconds * 6)
  @heading += turning * seconds
  @stride += @speed * seconds / 26
  @spine[0] += direction(@heading) * (@speed * seconds * (1 + sin(@stride) * 0.3))

  // A ferret bounds, so its back bunches up and stretches out.
  spacing = joint_spacing * (1 + sin(@stride - 0.8) * 0.09 * min(@speed / 300, 1.0))
  var forward = direction(@heading)
  for k in 1..joint_count {
    slack = (@spine[k - 1] - @spine[k]).normalize_or_zero()
    forward = if slack.dot(forward) < 0.82 {
      slack.mix(forward, 0.2).normalize_or_zero()
    } else {
      slack
    }

    @spine[k] = @spine[k - 1] - forward * spacing
  }
}
