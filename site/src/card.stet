// The show card: what there is to win, what has been won, and what the viewer is aiming for.
import icons { Icon }
import widgets/dialog
import ./emblem { AwardName }
import ./play
import ./rules/awards { Aim, Award, all_awards }
import ./rules/judging { Ribbon, fibers_for_a_color }
import ./rules/rosettes { Rosette, fibers_for_a_rosette }
import ./wording { standard_of, tip_for }

fn holders_of(award: Award) -> Int { play.prizes.count(prize => prize.awards.has(award)) }

pub view Card() {
  live won = all_awards.count(award => holders_of(award) > 0)

  <dialog.Dialog class="show-card" aria-label="The fluff show" on.close={play.ask(:close_card)}>
    <header>
      <hgroup><h2>"The fluff show"</h2><p class="won">"{@won} of {all_awards.size} won"</p></hgroup>
      <button class="primary" autofocus on.click={play.ask(:close_card)}>"Done"</button>
    </header>
    <div class="entries" tabindex="0" role="group" aria-label="Aims and awards">
      if @won == all_awards.size {
        <p class="triumph">
          <Icon name={icons.party_popper}/>"Best in show! You've won all seven."
        </p>
      }
      <Aims/>
      <h3>"Ribbons"</h3>
      <p class="muted">
        "A bunny holds only its best one. A color counts at {fibers_for_a_color} fibers."
      </p>
      <ul>
        for ribbon in Ribbon.all { <Entry award={:ribbon(ribbon)}/> }
      </ul>
      <h3>"Rosettes"</h3>
      <p class="muted">
        "Each takes at least {fibers_for_a_rosette} fibers. "
        "Growing can lose one, and picking apart can win it back."
      </p>
      <ul>
        for rosette in Rosette.all { <Entry award={:rosette(rosette)}/> }
      </ul>
    </div>
  </dialog.Dialog>
}

view Aims() {
  // The report only follows a frame later.
  var chosen = play.report.aim

  <fieldset class="aims">
    <legend>"Aim for"</legend>
    <Choice aim={:ribbons} label="Ribbons" chosen={edit @chosen}/>
    for rosette in Rosette.all {
      <Choice aim={:rosette(rosette)} label={rosette.label} chosen={edit @chosen}/>
    }
  </fieldset>
}

view Choice(aim: Aim, label: Str, edit chosen: Aim) {
  fn choose() {
    @chosen = aim
    play.ask(:set_aim(aim))
  }

  <label>
    <input type="radio" name="aim" checked={@chosen == aim} on.change={choose()}/>{label}
  </label>
}

view Entry(award: Award) {
  live holders = holders_of(award)

  <li>
    <AwardName award={award}/>
    <span class="badge" class.success={@holders > 0}>{@holders.with_noun("prize", "prizes")}</span>
    <p class="standard">{standard_of(award)}</p>
    <p class="tip muted">{tip_for(award)}</p>
  </li>
}
