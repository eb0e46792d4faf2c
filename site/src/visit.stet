// One viewer's time under the sofa. They're either playing in the world, or looking at an exhibit
// while the world waits.
import shading { Vec2 }
import ./history/exhibit { Exhibit }
import ./history/tree { Span }
import ./rules/ledger { Number }
import ./world { Touch, World, step_seconds }

pub type Request =
  | touch(Touch)
  | lift_leader
  | show_prize(Size)
  | set_picked(Size)
  | choose(Span)
  | choose_at(Vec2)
  | put_back
  | leave_in_pieces

// `lifted` is the exhibit's number on the floor, unless it came from the shelf. `exhibits_opened`
// lets the page tell one exhibit from the next.
pub type Visit {
  pub world: World,
  pub readonly exhibit: Exhibit? = none,
  pub readonly exhibits_opened: Size = 0,
  lifted: Number? = none,
}

pub fn Visit.new(aspect: F32) -> Visit { Visit { world: World(aspect) } }

pub fn Visit.handle(edit self, request: Request) {
  match request {
    :touch(touch) => if @exhibit is none { @touch(touch) }
    :lift_leader => if @world.litter.leader() is some(number) { @lift(number) }
    :show_prize(k) => @show_prize(k)
    :set_picked(count) => if edit @exhibit is some(shown) { shown.picked = count }
    :choose(span) => if edit @exhibit is some(shown) { shown.chosen = span }
    :choose_at(uv) => if edit @exhibit is some(shown) {
      shown.chosen = shown.leaf_at(@world.room.from_window(uv), @world.room)
    }
    :put_back => (@exhibit, @lifted) = (none, none)
    :leave_in_pieces => {
      if @exhibit is some(shown) and @lifted is some(number) {
        @world.pick_apart(number, shown.picked)
      }

      (@exhibit, @lifted) = (none, none)
    }
  }
}

pub fn Visit.step(edit self) {
  if edit @exhibit is some(shown) { return shown.step(step_seconds) }

  prizes = @world.litter.ledger.shelf.size
  @world.step()
  if @world.litter.ledger.shelf.size > prizes { @show_prize(prizes) }
}

// A tap on a clump lifts it out.
fn Visit.touch(edit self, touch: Touch) {
  is_tap = touch is :release and @world.hand.is_tapping()
  @world.touch(touch)
  if is_tap and @world.litter.clump_at(@world.hand.at) is some(number) { @lift(number) }
}

fn Visit.lift(edit self, number: Number) {
  @open(Exhibit(@world.litter.clump(number), @world.litter.bodies[number], none), number)
}

fn Visit.show_prize(edit self, k: Size) {
  specimen = @world.litter.ledger.shelf[k]
  @open(Exhibit(specimen.clump, @world.litter.shelved[k], specimen.ribbon), none)
}

fn Visit.open(edit self, take shown: Exhibit, lifted: Number?) {
  @world.touch(:leave)
  (@exhibit, @lifted) = (shown, lifted)
  @exhibits_opened += 1
}
