// What the page shows beside an exhibit.
import extra/tree_view
import extra/viewers/trees
import widgets/dialog
import ./cabinet
import ./emblem { AwardName }
import ./history/names { name_of }
import ./history/outline
import ./motion/body { airiness }
import ./play
import ./report { Subject }
import ./rules/awards { Awards }
import ./rules/clump { Clump, Plucking }
import ./rules/fiber { Kind }
import ./rules/rosettes { Rosette }
import ./wording { figure, name_of_measure }

pub view Panel(subject: Subject) {
  <dialog.Dialog
    class={if subject.origin.is_prize() { "exhibit prize" } else { "exhibit from-floor" }}
    aria-label={name_of(subject.clump)}
    on.close={play.ask(:put_back)}
  >
    <div class="stage" on.pointerdown={play.ask(:choose_at(play.place_of(event)))}></div>
    <aside>
      <hgroup>
        <h2>{name_of(subject.clump)}</h2>
        if subject.origin.is_prize() {
          <p class="awards">
            for award in subject.awards.list() key award.label() { <AwardName award={award}/> }
          </p>
        }
      </hgroup>
      if cabinet.has_refused(subject.origin) {
        <p class="alert warning" role="alert">"This prize couldn't be saved."</p>
      }
      <Contents clump={subject.clump}/>
      <History clump={subject.clump}/>
      if subject.origin.is_prize() {
        <button class="primary" autofocus on.click={play.ask(:put_back)}>
          "Back under the sofa"
        </button>
      } else {
        <Plucker clump={subject.clump}/>
        <Picking clump={subject.clump}/>
      }
    </aside>
  </dialog.Dialog>
}

fn texture_of(clump: Clump) -> Str {
  if airiness(clump) >= 3.3 { "airy" } else if airiness(clump) >= 2.2 { "fluffy" } else { "dense" }
}

view Swatch(kind: Kind) { <i class="swatch kind-{kind.name}"></i> }

view Contents(clump: Clump) {
  <p class="totals">
    "{clump.size().with_commas()} fibers, {clump.weight.with_commas()} mg, {texture_of(clump)}"
  </p>
  <ul class="measures" aria-label="Measures">
    for rosette in Rosette.all {
      <li>"{name_of_measure(rosette)} " <b>{figure(rosette, rosette.measure(clump))}</b></li>
    }
  </ul>
  <ul class="contents" aria-label="Contents">
    for (kind, count) in outline.tally(clump.fibers) key kind.name {
      <li><Swatch kind={kind}/>"{kind.label} × {count.with_commas()}"</li>
    }
  </ul>
}

// Choosing a row lights up its branch in the picture, and choosing a leaf there finds its row.
view History(clump: Clump) {
  live rows = trees.from_items(outline.rows(clump))
  live chosen_id = play.chosen.map(span => outline.id_of(span))
  live tree = tree_view.tree(
    @rows,
    selected: @chosen_id,
    selects_branches: true,
    on.select: if outline.span_of(value) is some(span) { play.ask(:choose(span)) },
  )

  // By itself, the tree view only goes to a row when the choice changes.
  task find_row {
    restart on play.tree_clicks

    if @chosen_id is some(id) and trees.find(@rows, id) is some(position) { @tree.go_to(position) }
  }

  <h3>"Everything that joined it"</h3>
  <tree_view.Rows class="history" tree={@tree} label="History">
    view row(it) {
      <tree_view.TreeRow tree={@tree} row={it}>
        if outline.span_of(it.id) is some(span) {
          <Swatch kind={outline.tally(clump.fibers[span.start..span.start + span.size])[0].0}/>
        }
        <tree_view.Label row={it}/>
      </tree_view.TreeRow>
    }
  </tree_view.Rows>
}

// As in "100 fibers, holding Featherweight".
fn remains(rest: Clump) -> Text {
  "{rest.size().with_noun("fiber", "fibers")}, holding {Awards.of(rest).in_words()}"
}

fn pluck_forecast(plucking: Plucking) -> Text {
  words = "Plucking would leave {remains(plucking.rest)}."
  others = plucking.pieces.size - 1
  if others == 0 { return words }
  "{words} {others.with_noun("later piece", "later pieces")} would fall off too."
}

view Plucker(clump: Clump) {
  live position = play.chosen?.position_in(clump)

  <div class="plucker">
    <p role="status">
      if @position is some(position) {
        {pluck_forecast(clump.plucking(position))}
      } else {
        <span class="muted">"To pluck a piece, choose one that joined it directly."</span>
      }
    </p>
    <button
      disabled={@position is none or not play.is_on_stand}
      on.click={if play.chosen is some(span) { play.ask(:pluck(span)) }}
    >
      "Pluck it out"
    </button>
  </div>
}

fn slider_label(picked: Size, pieces: Size) -> Text {
  "Picked off: {picked.with_commas()} of {pieces.with_noun("piece", "pieces")}"
}

fn forecast(rest: Clump) -> Text { "The slider would leave {remains(rest)}." }

view Picking(clump: Clump) {
  var picked: Size = clump.arrivals.size

  task tell_exhibit {
    restart on @picked

    play.ask(:set_picked(@picked))
  }

  pieces = clump.arrivals.size

  <label>
    <span>{slider_label(@picked, pieces)}</span>
    <input type="range" aria-label="Pieces picked off" min="0" max={pieces} value={edit @picked}/>
  </label>
  <p class="forecast" role="status">{forecast(clump.without_last(@picked))}</p>
  <div class="row">
    <button class="primary" autofocus on.click={play.ask(:put_back)}>"Put it back whole"</button>
    <button disabled={@picked == 0 or not play.is_on_stand} on.click={play.ask(:leave_in_pieces)}>
      "Leave it in pieces"
    </button>
  </div>
}
