// One viewer's time under the sofa. They're either playing in the world, or looking at an exhibit
// or the show card while the world waits.
import shading { Vec2 }
import ./history/exhibit { Exhibit, ShelfSlot }
import ./history/tree { Span }
import ./motion/body { Body }
import ./rules/awards { Aim, Awards }
import ./rules/ledger { Ledger, Number, Specimen }
import ./world { Touch, World, step_seconds }

// Each finger on the screen is a pointer of its own, and so is a mouse.
pub type Request =
  | touch(pointer: Int, what: Touch)
  | open_card
  | set_aim(Aim)
  | close_card
  | lift_leader
  | bring_back(Specimen)
  | show_prize(ShelfSlot)
  | set_picked(Size)
  | choose(Span)
  | choose_at(Vec2)
  | put_back
  | leave_in_pieces
  | pluck(Span)

// The `earlier` prizes are no part of the world, and their fibers aren't in its ledger.
// `exhibits_opened` lets the page tell one exhibit from the next. `pointer` is the one that the
// hand follows.
pub type Visit {
  pub readonly world: World,
  pub readonly earlier: List<Specimen> = [],
  pub readonly exhibit: Exhibit? = none,
  pub readonly exhibits_opened: Size = 0,
  pub readonly is_card_open: Bool = false,
  pointer: Int = 0,
}
  claim @exhibit is none or not @is_card_open
  // What's on show is a clump just as it lies on the floor, or else a specimen from the shelf.
  claim if @exhibit is some(shown) { is_genuine(shown, @world.litter.ledger, @earlier) }
  // It has just the awards that it deserves, and a prize has at least one.
  claim if @exhibit is some(shown) {
    shown.awards() == Awards.of(shown.clump)
      and not (shown.origin is :shelf(_) and shown.awards().is_empty())
  }

spec fn is_genuine(shown: Exhibit, ledger: Ledger, earlier: [Specimen]) -> Bool {
  match shown.origin {
    :floor(number) => ledger.floor.get(number)?.clump == shown.clump
    :shelf(:earlier(k)) => k < earlier.size and is_of(shown, earlier[k])
    :shelf(:won(k)) => k < ledger.shelf.size and is_of(shown, ledger.shelf[k])
  }
}

spec fn is_of(shown: Exhibit, specimen: Specimen) -> Bool {
  shown.clump == specimen.clump and shown.awards() == specimen.awards
}

pub fn Visit.new(aspect: F32) -> Visit { Visit { world: World(aspect) } }

pub fn Visit.resize(edit self, aspect: F32) {
  claim @world.is_poking == old @world.is_poking
  claim @earlier == old @earlier and @world.litter.ledger == old @world.litter.ledger

  @world.resize(aspect)
}

// The slots on the shelf that have a prize, oldest first.
pub fn Visit.slots(self) -> List<ShelfSlot> {
  List.filled_by(@earlier.size, k => ShelfSlot.earlier(k))
    + List.filled_by(@world.litter.ledger.shelf.size, k => ShelfSlot.won(k))
}

pub fn Visit.prize(self, slot: ShelfSlot) -> read Specimen {
  match slot {
    :earlier(k) => @earlier[k]
    :won(k) => @world.litter.ledger.shelf[k]
  }
}

pub fn Visit.handle(edit self, take request: Request) {
  // "What requests promise", at the end of this file, spells these out.
  claim @keeps_the_prizes(old self, request)
  claim @shows_the_prize_asked_for(request)
  claim @does_no_harm_by_looking(old self, request)
  claim @steers_nothing(old self)
  claim @leaves_what_the_slider_said(old self, request)
  claim @plucks_what_was_said(old self, request)
  claim @opens_nothing_by_a_poke(old self, request)

  match request {
    :touch(pointer, touch) => if @heeds(pointer, touch) { @touch(pointer, touch) }
    :open_card => @open_card()
    :set_aim(aim) => @world.set_aim(aim)
    :close_card => @is_card_open = false
    :lift_leader => if @world.leader() is some(number) { @lift(number) }
    :bring_back(prize) => @earlier.push(prize)
    :show_prize(slot) => @show_prize(slot)
    :set_picked(count) => if edit @exhibit is some(shown) { shown.picked = count }
    :choose(span) => if edit @exhibit is some(shown) { shown.chosen = span }
    :choose_at(uv) => if edit @exhibit is some(shown) { shown.click(uv, @world.room) }
    :put_back => @exhibit = none
    :leave_in_pieces => @leave_in_pieces()
    :pluck(span) => @pluck(span)
  }
}

pub fn Visit.step(edit self) {
  claim if old @exhibit is not none or old @is_card_open { identical(@world, old @world) }
  claim @world.is_poking == old @world.is_poking

  // Winning a prize loses or changes no other.
  claim @earlier == old @earlier
  claim (old @world.litter.ledger.shelf).is_prefix_of(@world.litter.ledger.shelf)

  // While no bunny is steered, nothing becomes a prize until the hand moves, whatever is blowing.
  claim if (old @world.steering).is_idle() and not @world.hand.is_moving() {
    @world.steering.is_idle() and @world.litter.ledger.shelf == old @world.litter.ledger.shelf
  }

  // A prize that has just been won goes on show.
  claim if @world.litter.ledger.shelf.get(old @world.litter.ledger.shelf.size) is some(won) {
    @exhibit is some(shown) and is_of(shown, won)
  }

  if edit @exhibit is some(shown) { return shown.step(step_seconds) }
  if @is_card_open { return }

  prizes = @world.litter.ledger.shelf.size
  @world.step()
  if @world.litter.ledger.shelf.size > prizes { @show_prize(:won(prizes)) }
}

// ## Carrying out requests

// A pointer that's pressed keeps the hand to itself, except that a finger that's only resting on
// the screen gives way to one that lands.
fn Visit.heeds(self, pointer: Int, touch: Touch) -> Bool {
  if @exhibit is not none or @is_card_open { return false }
  hand = @world.hand
  pointer == @pointer or not hand.is_pressed or (touch is :press(_) and hand.is_tapping())
}

// A tap on a clump lifts it out, unless it began as a poke at the ferret.
fn Visit.touch(edit self, pointer: Int, touch: Touch) {
  @pointer = pointer
  is_tap = touch is :release and @world.hand.is_tapping() and not @world.is_poking
  @world.touch(touch)
  if is_tap and @world.litter.clump_at(@world.hand.at) is some(number) { @lift(number) }
}

fn Visit.open_card(edit self) {
  if @exhibit is not none { return }
  @world.touch(:leave)
  @is_card_open = true
}

// The exhibit's number on the floor, unless it came from the shelf.
fn Visit.lifted(self) -> Number? {
  if @exhibit?.origin is some(:floor(number)) { number } else { none }
}

fn Visit.lift(edit self, number: Number) {
  @open(Exhibit(:floor(number), @world.litter.clump(number), @world.litter.bodies[number]))
}

fn Visit.show_prize(edit self, slot: ShelfSlot) {
  specimen = @prize(slot)
  body = match slot {
    :earlier(_) => Body.wound(specimen.clump, @world.room.gap())
    :won(k) => @world.litter.shelved[k]
  }

  @open(Exhibit(:shelf(slot), specimen.clump, body))
}

fn Visit.open(edit self, take shown: Exhibit) {
  proved require is_genuine(shown, @world.litter.ledger, @earlier)
  proved require shown.awards() == Awards.of(shown.clump)

  @world.touch(:leave)
  (@exhibit, @is_card_open) = (shown, false)
  @exhibits_opened += 1
}

fn Visit.leave_in_pieces(edit self) {
  shown = @exhibit else return

  // Any sooner, and it may be the second half of the double click that lifted the bunny.
  if not shown.is_on_stand() { return }
  if shown.origin is :floor(number) { @world.pick_apart(number, shown.picked) }
  @exhibit = none
}

// The page names the piece that it spoke of, since it may be a frame behind a new choice.
fn Visit.pluck(edit self, span: Span) {
  shown = @exhibit else return
  :floor(number) = shown.origin else return
  if not shown.is_on_stand() or shown.chosen != span { return }
  position = span.position_in(shown.clump) else return
  @world.pluck(number, position)
  @exhibit = none
}

// ## What requests promise

// In each of these, `self` is the visit after the request.

// No prize is lost or changed, and one that's brought back follows those before it.
spec fn Visit.keeps_the_prizes(self, before: Visit, request: Request) -> Bool {
  @earlier == before.earlier + (if request is :bring_back(prize) { [prize] } else { [] })
    and @world.litter.ledger.shelf == before.world.litter.ledger.shelf
}

spec fn Visit.shows_the_prize_asked_for(self, request: Request) -> Bool {
  if request is :show_prize(slot) { @exhibit?.origin == :shelf(slot) }
}

// A bunny is only changed by a request that comes once the viewer has had time to see it on show,
// and nothing else on the floor is changed with it.
spec fn Visit.does_no_harm_by_looking(self, before: Visit, request: Request) -> Bool {
  is_seen = before.exhibit is some(shown) and shown.seconds > 0.75
  may_change = request is :leave_in_pieces | :pluck(_) and is_seen
  (may_change or identical(@world.litter, before.world.litter))
    and @world.litter.ledger.keeps_clumps_of(before.world.litter.ledger, but: before.lifted())
}

// No request steers a bunny, and once one has been taken apart, none is steered.
spec fn Visit.steers_nothing(self, before: Visit) -> Bool {
  @world.steering.is_idle()
    or (identical(@world.steering, before.world.steering)
      and identical(@world.litter, before.world.litter))
}

spec fn Visit.leaves_what_the_slider_said(self, before: Visit, request: Request) -> Bool {
  if request is :leave_in_pieces
      and before.exhibit is some(shown)
      and shown.is_on_stand()
      and shown.origin is :floor(number)
      and shown.clump.without_last(shown.picked) returns foretold {
    @world.litter.ledger.floor.get(number)?.clump == foretold
  }
}

// A pluck leaves what was said of the chosen piece, wherever the slider stands. Any other request
// to pluck changes nothing.
spec fn Visit.plucks_what_was_said(self, before: Visit, request: Request) -> Bool {
  :pluck(span) = request else return true
  if before.exhibit is some(shown)
      and shown.is_on_stand()
      and shown.chosen == span
      and span.position_in(shown.clump) is some(position)
      and shown.origin is :floor(number) {
    @exhibit is none
      and if shown.clump.plucking(position) returns foretold {
        @world.litter.ledger.floor.get(number)?.clump == foretold.rest
      }
  } else {
    identical(self, before)
  }
}

// A press that lands on the ferret is a poke until the hand's next press, and meanwhile no touch
// opens anything.
spec fn Visit.opens_nothing_by_a_poke(self, before: Visit, request: Request) -> Bool {
  is_poke = if request is :touch(pointer, :press(uv)) and before.heeds(pointer, :press(uv)) {
    before.world.is_ferret_at(before.world.room.from_window(uv))
  } else {
    before.world.is_poking
  }

  @world.is_poking == is_poke
    and if request is :touch(_, _) and is_poke { identical(@exhibit, before.exhibit) }
}
