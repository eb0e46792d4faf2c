// The page: the world's canvas, and the words that lie over it.
import browser
import widgets/toasts
import ./banner { Banner, Hint, NameTag, PreyMark }
import ./cabinet
import ./card { Card }
import ./panel { Panel }
import ./play { place_of }
import ./world { Touch }

// Nothing else writes to the browser's storage, and no saved prize is ever removed.
claim never uses Storage.set except [cabinet.save]
claim before Storage.set_file(_, file) { file is not none }

fn touch(event: PointerEvent, what: Touch) { play.ask(:touch(event.id, what)) }

view Page() {
  <main class="dark">
    <canvas
      class="over-{play.report.under_hand.name}"
      class.zoomed-in={play.is_zoomed_in}
      role="img"
      aria-label="The floor under a sofa, where fluff gathers among a ferret's stolen socks."
      on.mount={await play.run(element)}
      on.pointermove={touch(event, :move(place_of(event)))}
      on.pointerdown={if event.button == 0 { touch(event, :press(place_of(event))) }}
      on.pointerup={touch(event, :release)}
      on.pointercancel={touch(event, :leave)}
      on.pointerleave={touch(event, :leave)}
    ></canvas>
    if play.has_gpu == false {
      <p class="alert no-gpu">"This page needs WebGPU."</p>
    } else {
      // The banner stays, unseen, behind an exhibit, whose dialog gives the focus back to it.
      <Banner/>
      if play.subject is some(subject) {
        <Panel key={subject.serial} subject={subject}/>
      } else {
        <NameTag/>
        <Hint/>
        <PreyMark/>
      }
      if play.is_card_open { <Card/> }
    }
    <toasts.ToastList/>
  </main>
}
