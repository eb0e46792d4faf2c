// Everything under the sofa. It's all on the CPU, so it outlasts a GPU that's taken away.
import ./room { Room }

pub const step_seconds: F32 = 1.0 / 60.0

pub type World { pub readonly room: Room, aspect: F32, steps: Size = 0 }

// `aspect` is the window's width over its height.
pub fn World.new(aspect: F32) -> World { World { room: Room(aspect, 0), aspect } }

pub fn World.resize(edit self, aspect: F32) { @aspect = aspect }

pub fn World.step(edit self) {
  @steps += 1
  @room = Room(@aspect, F32(@steps) * step_seconds)
}
