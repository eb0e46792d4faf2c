// The words that lie over the world: the title, the score, the prizes won and a hint.
import browser
import icons { Icon }
import ./emblem { AwardName, Emblem }
import ./play
import ./report { Leader, Standing }
import ./rules/fiber { Dye }
import ./rules/rosettes { fibers_for_a_rosette }
import ./wording { figure, name_of_measure }

pub view Banner() {
  <header class.unseen={play.subject is not none}>
    <h1>"Under the Sofa"</h1>
    <Shelf/>
    if play.report.leader is some(leader) { <Score leader={leader}/> }
    <button class="small open-card" aria-label="Show card" on.click={play.ask(:open_card)}>
      <Icon name={icons.clipboard_list}/>
      <span>"Show card"</span>
    </button>
  </header>
}

// An arrow at either end says that there are more prizes that way.
view Shelf() {
  var shelf: HTMLElement? = none
  var has_earlier = false
  var has_later = false

  fn look_at_ends() {
    row = @shelf else return
    @has_earlier = row.scroll_left > 1
    @has_later = F64(row.scroll_width - row.client_width) - row.scroll_left > 1
  }

  fn watch(row: HTMLElement) {
    @shelf = row
    ResizeObserver(_ => look_at_ends()).observe(row)
  }

  task follow_prizes {
    restart on play.prizes.size

    await next_draw()
    look_at_ends()
  }

  <div class="shelf">
    if @has_earlier { <Icon class="more earlier" name={icons.chevron_left}/> }
    <nav aria-label="Prizes" on.mount={watch(element)} on.scroll={look_at_ends()}>
      for k, prize in play.prizes key k {
        <button
          class="ghost icon small"
          aria-label="{prize.awards.in_words()}: {prize.name}"
          on.click={play.ask(:show_prize(prize.slot))}
        >
          <Emblem award={prize.awards.list()[0]}/>
        </button>
      }
    </nav>
    if @has_later { <Icon class="more later" name={icons.chevron_right}/> }
  </div>
}

view Score(leader: Leader) {
  <div class="score">
    if leader.standing is some(standing) {
      <RosetteScore fibers={leader.fibers} standing={standing}/>
    } else {
      <RibbonScore leader={leader}/>
    }
  </div>
  <button
    class="ghost icon small"
    aria-label="Pick {leader.name} apart"
    on.click={play.ask(:lift_leader)}
  >
    <Icon name={icons.search}/>
  </button>
}

view RibbonScore(leader: Leader) {
  live goal = leader.goal()

  <AwardName award={:ribbon(@goal)}/>
  <progress aria-label="Fibers" max={@goal.fibers} value={leader.fibers}></progress>
  <span class="number">"{leader.fibers.with_commas()} of {@goal.fibers} fibers"</span>
  <span class="dyes">
    for dye in Dye.all {
      <i class="swatch kind-{dye.wool.name}" class.lacking={not leader.colors.has(dye)}></i>
    }
    <span class="number">"{leader.colors.size} of {@goal.colors} colors"</span>
  </span>
}

view RosetteScore(fibers: Size, standing: Standing) {
  (rosette, measure) = (standing.rosette, standing.measure)
  name = name_of_measure(rosette)

  <AwardName award={:rosette(rosette)}/>
  <span class="number">"{fibers.with_commas()} of {fibers_for_a_rosette} fibers"</span>
  <progress
    aria-label={name}
    max={rosette.standard.hundredths()}
    value={measure.hundredths()}
  ></progress>
  <span class="number">
    "{name} {figure(rosette, measure)}, needs {figure(rosette, rosette.standard)}"
  </span>
}

pub view NameTag() {
  if play.tag_place is some(place) and play.report.leader is some(leader) {
    <span
      class="tag"
      style.left="{F64(place.x * 100).round_to(2)}%"
      style.top="{F64(place.y * 100).round_to(2)}%"
    >
      {leader.name}
    </span>
  }
}

pub view PreyMark() {
  if play.mark_place is some(place) and play.report.prey is some(name) {
    <div
      class="prey"
      style.--x="{F64(place.x * 100).round_to(2)}vw"
      style.top="{F64(place.y * 100).round_to(2)}%"
    >
      <span><Icon name={icons.triangle_alert}/>{name}</span>
    </div>
  }
}

pub view Hint() {
  if play.report.leader is some(leader) and leader.is_ready() {
    <span class="way-out">"Roll it out here"</span>
  }
  <p class="hint" role="status">{play.report.hint()}</p>
}
