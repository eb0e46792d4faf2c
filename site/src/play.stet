// Runs the world: it steps it 60 times a second, and draws it on each frame.
import browser
import gpu
import graphics
import ./look/scene
import ./world { World, step_seconds }

pub var has_gpu: Bool? = none

// A browser may take its GPU away, as after a long sleep, and then have none for a while.
task find_gpu {
  loop {
    @has_gpu = await gpu.start()
    if @has_gpu == true {
      await gpu.lost()
      @has_gpu = none
    }

    await sleep(2s)
  }
}

pub fn run(canvas: HTMLCanvasElement) {
  var last_frame = await Window.next_frame(), unspent = step_seconds / 4
  var world = World(aspect_of(canvas))
  loop {
    now = await Window.next_frame()

    // Steps are all the same length. A hidden tab gets no frames, so the gap is limited.
    unspent = min(unspent + F32((now - last_frame) / 1000.0), 4.25 * step_seconds)
    last_frame = now
    world.resize(aspect_of(canvas))
    while unspent >= step_seconds {
      world.step()
      unspent -= step_seconds
    }

    if @has_gpu == true {
      graphics.resize_to_display(canvas)
      scene.draw(world, canvas)
    }
  }
}

fn aspect_of(canvas: HTMLCanvasElement) -> F32 {
  F32(max(canvas.client_width, 1)) / F32(max(canvas.client_height, 1))
}
