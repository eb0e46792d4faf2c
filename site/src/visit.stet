// One viewer's time under the sofa. They're either playing in the world, or looking at an exhibit
// while the world waits.
import shading { Vec2 }
import ./history/exhibit { Exhibit }
import ./history/tree { Span }
import ./rules/ledger { Ledger, Number, Specimen }
import ./world { Touch, World, step_seconds }

// Each finger on the screen is a pointer of its own, and so is a mouse.
pub type Request =
  | touch(pointer: Int, what: Touch)
  | lift_leader
  | show_prize(Size)
  | set_picked(Size)
  | choose(Span)
  | choose_at(Vec2)
  | put_back
  | leave_in_pieces

// `lifted` is the exhibit's number on the floor, unless it came from the shelf. `exhibits_opened`
// lets the page tell one exhibit from the next. `pointer` is the one that the hand follows.
pub type Visit {
  pub readonly world: World,
  pub readonly exhibit: Exhibit? = none,
  pub readonly exhibits_opened: Size = 0,
  lifted: Number? = none,
  pointer: Int = 0,
}
  // What's on show is a clump just as it lies on the floor, or else a specimen from the shelf.
  claim if @exhibit is some(shown) { is_from(shown, @world.litter.ledger, @lifted) }

spec fn is_from(shown: Exhibit, ledger: Ledger, lifted: Number?) -> Bool {
  if lifted is some(number) {
    ledger.floor.get(number)?.clump == shown.clump and shown.ribbon is none
  } else {
    any specimen in ledger.shelf { is_of(shown, specimen) }
  }
}

spec fn is_of(shown: Exhibit, specimen: Specimen) -> Bool {
  shown.clump == specimen.clump and shown.ribbon == specimen.ribbon
}

pub fn Visit.new(aspect: F32) -> Visit { Visit { world: World(aspect) } }

pub fn Visit.resize(edit self, aspect: F32) {
  claim @world.is_poking == old @world.is_poking

  @world.resize(aspect)
}

pub fn Visit.handle(edit self, request: Request) {
  claim if request is :show_prize(k) {
    @exhibit is some(shown) and is_of(shown, @world.litter.ledger.shelf[k])
  }

  // Looking at a bunny does it no harm. It's only changed by a request that comes once the viewer
  // has had time to see it on show, and nothing else on the floor is changed with it.
  spec is_seen = old @exhibit is some(shown) and shown.seconds > 0.75
  claim (request is :leave_in_pieces and is_seen) or identical(@world.litter, old @world.litter)
  claim @world.litter.ledger.keeps_clumps_of(old @world.litter.ledger, but: old @lifted)

  // A press that lands on the ferret is a poke until the hand's next press, and meanwhile no touch
  // opens anything.
  claim if request is :touch(pointer, :press(uv)) and (old self).heeds(pointer, :press(uv)) {
    before = old @world
    @world.is_poking == before.is_ferret_at(before.room.from_window(uv))
  } else {
    @world.is_poking == old @world.is_poking
  }

  claim if request is :touch(_, _) and @world.is_poking { identical(@exhibit, old @exhibit) }

  match request {
    :touch(pointer, touch) => if @heeds(pointer, touch) { @touch(pointer, touch) }
    :lift_leader => if @world.litter.leader() is some(number) { @lift(number) }
    :show_prize(k) => @show_prize(k)
    :set_picked(count) => if edit @exhibit is some(shown) { shown.picked = count }
    :choose(span) => if edit @exhibit is some(shown) { shown.chosen = span }
    :choose_at(uv) => if edit @exhibit is some(shown) {
      shown.chosen = shown.leaf_at(@world.room.from_window(uv), @world.room)
    }
    :put_back => (@exhibit, @lifted) = (none, none)
    // Any sooner, and it may be the second half of the double click that lifted the bunny.
    :leave_in_pieces => if @exhibit is some(shown) and shown.is_on_stand() {
      if @lifted is some(number) { @world.pick_apart(number, shown.picked) }
      (@exhibit, @lifted) = (none, none)
    }
  }
}

pub fn Visit.step(edit self) {
  claim if old @exhibit is not none { identical(@world, old @world) }
  claim @world.is_poking == old @world.is_poking

  // A prize that has just been won goes on show.
  claim if @world.litter.ledger.shelf.get(old @world.litter.ledger.shelf.size) is some(won) {
    @exhibit is some(shown) and is_of(shown, won)
  }

  if edit @exhibit is some(shown) { return shown.step(step_seconds) }

  prizes = @world.litter.ledger.shelf.size
  @world.step()
  if @world.litter.ledger.shelf.size > prizes { @show_prize(prizes) }
}

// A pointer that's pressed keeps the hand to itself, except that a finger that's only resting on
// the screen gives way to one that lands.
fn Visit.heeds(self, pointer: Int, touch: Touch) -> Bool {
  if @exhibit is not none { return false }
  hand = @world.hand
  pointer == @pointer or not hand.is_pressed or (touch is :press(_) and hand.is_tapping())
}

// A tap on a clump lifts it out, unless it began as a poke at the ferret.
fn Visit.touch(edit self, pointer: Int, touch: Touch) {
  @pointer = pointer
  is_tap = touch is :release and @world.hand.is_tapping() and not @world.is_poking
  @world.touch(touch)
  if is_tap and @world.litter.clump_at(@world.hand.at) is some(number) { @lift(number) }
}

fn Visit.lift(edit self, number: Number) {
  @open(Exhibit(@world.litter.clump(number), @world.litter.bodies[number], none), number)
}

fn Visit.show_prize(edit self, k: Size) {
  specimen = @world.litter.ledger.shelf[k]
  @open(Exhibit(specimen.clump, @world.litter.shelved[k], specimen.ribbon), none)
}

fn Visit.open(edit self, take shown: Exhibit, lifted: Number?) {
  proved require is_from(shown, @world.litter.ledger, lifted)

  @world.touch(:leave)
  (@exhibit, @lifted) = (shown, lifted)
  @exhibits_opened += 1
}
