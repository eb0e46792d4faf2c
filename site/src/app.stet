// The page: the world's canvas, and the words that lie over it.
import browser
import ./play

view Page() {
  <main class="dark">
    <canvas
      role="img"
      aria-label="The floor under a sofa, where fluff gathers among a ferret's stolen socks."
      on.mount={await play.run(element)}
    ></canvas>
    <header><h1>"Under the Sofa"</h1></header>
    if play.has_gpu == false { <p class="alert no-gpu">"This page needs WebGPU."</p> }
  </main>
}
