// The page: the world's canvas, and the words that lie over it.
import browser
import shading { Vec2, vec2 }
import ./banner { Banner, Hint, NameTag }
import ./play

fn place_of(event: PointerEvent) -> Vec2 {
  vec2(F32(event.x / max(event.width, 1.0)), F32(event.y / max(event.height, 1.0)))
}

view Page() {
  <main class="dark">
    <canvas
      role="img"
      aria-label="The floor under a sofa, where fluff gathers among a ferret's stolen socks."
      on.mount={await play.run(element)}
      on.pointermove={play.touch(:move(place_of(event)))}
      on.pointerdown={play.touch(:press(place_of(event)))}
      on.pointerup={play.touch(:release)}
      on.pointercancel={play.touch(:leave)}
      on.pointerleave={play.touch(:leave)}
    ></canvas>
    if play.has_gpu == false {
      <p class="alert no-gpu">"This page needs WebGPU."</p>
    } else {
      <NameTag/>
      <Banner/>
      <Hint/>
    }
  </main>
}
