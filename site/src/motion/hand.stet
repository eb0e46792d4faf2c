// The viewer's pointer, which follows the cursor smoothly so that it has a steady velocity.
import shading { Vec2 }
import ./air { Air }

const fastest_draft: F32 = 1100.0

// `cursor` is where the browser last saw the pointer, and is none once that has left.
// `pressed_at` is forgotten once a press has become a drag. Moving ends `seconds_idle`, and so does
// a tap.
pub type Hand {
  pub readonly at: Vec2 = Vec2.zero(),
  pub readonly velocity: Vec2 = Vec2.zero(),
  pub readonly is_pressed: Bool = false,
  cursor: Vec2? = none,
  pressed_at: Vec2? = none,
  seconds_idle: F32 = 999,
}

pub fn Hand.new() -> Hand { Hand {} }

pub fn Hand.is_here(self) -> Bool { @cursor is not none }

pub fn Hand.is_tapping(self) -> Bool { @is_pressed and @pressed_at is not none }

pub fn Hand.is_playing(self) -> Bool { @seconds_idle < 60 }

pub fn Hand.is_moving(self) -> Bool { @velocity.length() > 10 }

pub fn Hand.move_to(edit self, at: Vec2) {
  if @cursor is none { @at = at }
  if @pressed_at is some(start) and (at - start).length() > 14 { @pressed_at = none }
  @cursor = at
}

// A finger that lands somewhere new hasn't swept through the air on its way there.
pub fn Hand.press(edit self, at: Vec2) {
  (@at, @cursor, @pressed_at, @is_pressed) = (at, at, at, true)
  @seconds_idle = 0
}

pub fn Hand.release(edit self) { @is_pressed = false }

// The hand also leaves when an exhibit is opened from the keyboard, which is play too.
pub fn Hand.leave(edit self) { (@cursor, @is_pressed, @seconds_idle) = (none, false, 0) }

pub fn Hand.set_places(edit self, place_of: fn(Vec2) -> Vec2) {
  (@at, @cursor, @pressed_at) = (place_of(@at), @cursor.map(place_of), @pressed_at.map(place_of))
}

pub fn Hand.step(edit self, seconds: F32) {
  @velocity = ((@cursor else @at) - @at) * 16
  @at += @velocity * seconds
  @seconds_idle = if @is_moving() { 0 } else { @seconds_idle + seconds }
}

// A moving hand makes a draft, and a pressed one makes a broader and stronger draft.
pub fn Hand.fan(self, edit air: Air) {
  speed = @velocity.length()
  if speed < 10 { return }
  draft = @velocity * min(1.2, fastest_draft / speed)
  grip = min(speed / 300, 1.0)
  if @is_pressed {
    air.stir(@at, draft, 105, grip * 0.4)
  } else {
    air.stir(@at, draft, 75, grip * 0.22)
  }
}
