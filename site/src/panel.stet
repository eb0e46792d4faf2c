// What the page shows beside an exhibit.
import widgets/dialog
import ./play
import ./report { Subject, name_of }

pub view Panel(subject: Subject) {
  <dialog.Dialog class="exhibit" aria-label={name_of(subject.clump)} on.close={play.ask(:put_back)}>
    <div class="stage"></div>
    <aside>
      <hgroup>
        <h2>{name_of(subject.clump)}</h2>
        if subject.ribbon is some(ribbon) { <p class="ribbon-{ribbon.name}">{ribbon.label}</p> }
      </hgroup>
      if subject.ribbon is none {
        <Picking pieces={subject.clump.arrivals.size}/>
      } else {
        <button class="primary" autofocus on.click={play.ask(:put_back)}>
          "Back under the sofa"
        </button>
      }
    </aside>
  </dialog.Dialog>
}

view Picking(pieces: Size) {
  var picked: Size = pieces

  task tell_exhibit {
    restart on @picked

    play.ask(:set_picked(@picked))
  }

  <label>
    <span>"Picked off: {@picked} of {pieces.with_noun("piece", "pieces")}"</span>
    <input type="range" aria-label="Pieces picked off" min="0" max={pieces} value={edit @picked}/>
  </label>
  <div class="row">
    <button class="primary" autofocus on.click={play.ask(:put_back)}>"Put it back whole"</button>
    <button disabled={@picked == 0} on.click={play.ask(:leave_in_pieces)}>
      "Leave it in pieces"
    </button>
  </div>
}
