import random { Rng }
import shading { direction, vec2 }
import ./history/helpers as histories
import ./history/names { name_of }
import ./history/outline
import ./history/record
import ./motion/ferret { joint_count }
import ./motion/gap
import ./motion/gathering { any_point }
import ./report { prizes }
import ./rules/clump { Clump }
import ./rules/fiber { Kind }
import ./rules/helpers as clumps { featherweight, second_prize, third_prize }
import ./rules/judging { Ribbon }
import ./rules/rosettes { Rosette }
import ./wording { figure }
import ./world { blow_at_the_gap, plant, stage_a_pair, stage_alone, stage_three_bunnies }

// ## Staging, for other files' tests too

// This is made once, when the tests are built.
pub const first_sight = Visit(1.6)

pub fn fill(edit visit: Visit, fibers: Int) { world.fill(edit visit.world, fibers) }

// ## Playing

fn Visit.run(edit self, seconds: F32) {
  for _ in 0..(seconds * 60).round().to_int_clamped() { @step() }
}

fn Visit.point_at(edit self, at: Vec2) { @handle(:touch(1, :move(@world.room.to_window(at)))) }

fn Visit.press_at(edit self, at: Vec2) { @handle(:touch(1, :press(@world.room.to_window(at)))) }

fn Visit.release(edit self) { @handle(:touch(1, :release)) }

fn Visit.leader(self) -> Number { @world.leader() else panic("there's a bunny") }

// Presses on the largest bunny, moves this far, and lets go.
fn Visit.press_on_leader(edit self, moved: F32) {
  at = @world.litter.bodies[@leader()].at
  @press_at(at)
  @point_at(at + vec2(moved, 0))
  @release()
}

// Sweeps the pointer up through the gap until something goes on show.
fn Visit.sweep_out(edit self) {
  for k in 0..600 {
    if @exhibit is not none { return }
    at = vec2(720, 260 - F32(k % 40) * 10)
    if k % 40 == 0 { @press_at(at) } else { @point_at(at) }
    @step()
  }
}

// ## Looking at a bunny

test "a tap lifts a bunny out and a drag doesn't, and the world waits until it's put back whole" {
  var visit = first_sight
  visit.press_on_leader(30)
  expect visit.exhibit is none

  ledger = copy visit.world.litter.ledger
  visit.press_on_leader(2)
  expect visit.exhibit?.clump == ledger.floor[visit.leader()].clump
  visit.run(6.5)
  expect visit.exhibit is some(shown) and shown.flown.all(progress => progress == 1)

  visit.handle(:put_back)
  expect visit.exhibit is none and visit.world.litter.ledger == ledger
}

test "the pieces that were shown coming off are the ones left on the floor" {
  var visit = first_sight
  number = visit.leader()
  (before, things) = (copy visit.world.litter.clump(number), visit.world.litter.bodies.size)
  visit.handle(:lift_leader)
  visit.handle(:set_picked(3))
  visit.run(6.5)
  kept = before.arrivals.size - 3
  expect visit.exhibit?.flown == List.filled(kept, F32(0)) + [1, 1, 1]

  visit.handle(:leave_in_pieces)
  expect visit.world.litter.clump(number).arrivals == before.arrivals[..kept]
  expect visit.world.litter.bodies.size == things + 3
}

test "leaving a bunny in pieces wins back its rosette, and putting it back whole doesn't" {
  for (request, fibers, awards) in [
    (Request.leave_in_pieces, 100, "Featherweight"),
    (Request.put_back, 101, "no award"),
  ] {
    var visit = first_sight
    number = plant(edit visit.world, featherweight + [(Kind.hair, 1)], vec2(720, 400))
    visit.handle(:lift_leader)
    visit.handle(:set_picked(1))
    visit.run(1)
    visit.handle(request)
    expect visit.world.litter.clump(number).size() == fibers
    expect visit.world.litter.bodies[number].awards.in_words() == awards
  }
}

// The panel appears at once, so the second click lands on whichever button now covers the bunny.
test "a double click on a bunny doesn't leave it in pieces" {
  var visit = first_sight
  ledger = copy visit.world.litter.ledger
  visit.press_on_leader(0)
  visit.run(0.25)
  visit.handle(:leave_in_pieces)
  expect visit.exhibit is not none and visit.world.litter.ledger.floor.size == ledger.floor.size
}

test "looking at a bunny from the keyboard counts as playing, but doesn't open the gap" {
  var visit = first_sight
  expect not visit.world.hand.is_playing()
  visit.handle(:lift_leader)
  visit.handle(:put_back)
  visit.step()
  expect visit.world.hand.is_playing() and visit.world.steering.bunnies().is_empty()
}

test "the world waits for the card, which counts as playing, and never shares the page with an exhibit" {
  var visit = first_sight
  visit.handle(:open_card)
  visit.press_on_leader(0)
  visit.run(61)
  expect visit.world.room.time == 0 and visit.exhibit is none

  visit.handle(:close_card)
  visit.step()
  expect visit.world.room.time > 0 and visit.world.hand.is_playing()

  for request in [Request.open_card, :lift_leader, :open_card] { visit.handle(request) }
  expect visit.exhibit is not none and not visit.is_card_open
}

// ## Pokes and other fingers

test "a poke on the ferret's back, 16 seconds in, shoos it and opens nothing" {
  var visit = first_sight
  visit.run(16)
  visit.handle(:touch(1, :press(vec2(1125.0 / 1440, 586.0 / 900))))
  visit.release()
  expect visit.world.rounds.errands.last() == :wait(12)
  expect visit.exhibits_opened == 0
}

test "a tuft on the ferret's back isn't opened by a slow poke, but is once the ferret has gone" {
  var visit = first_sight
  visit.run(16)
  back = visit.world.rounds.ferret.spine[8]
  tuft = plant(edit visit.world, [(:hair, 1), (:crumb, 12)], back)
  visit.point_at(back)
  expect visit.world.under_hand() != :clump
  visit.press_at(back)
  visit.run(0.5)
  expect not visit.world.rounds.ferret.covers(back) and visit.world.litter.clump_at(back) == tuft
  visit.release()
  expect visit.exhibits_opened == 0

  visit.run(5)
  expect visit.world.rounds.is_away()
  visit.press_at(visit.world.litter.bodies[tuft].at)
  visit.release()
  expect visit.lifted() == tuft
}

// Pokes some part of the ferret, perhaps with a thumb resting on a bunny, holds for up to a second,
// and lets go. There's always a clump at that place, at the press and at the release.
fn Visit.poke_somehow(edit self, edit rng: Rng) {
  at = @world.rounds.ferret.spine[rng.below(joint_count)] + (any_point(edit rng) - 0.5) * 20
  _ = plant(edit @world, [(:hair, 1), (:crumb, 1 + rng.below(40))], at)
  if rng.chance(0.3) {
    @handle(:touch(2, :press(@world.room.to_window(@world.litter.bodies[@leader()].at))))
  }

  @point_at(at)
  @press_at(at)
  expect @world.rounds.errands.last() == :wait(12)
  for _ in 0..(if rng.chance(0.5) { 0 } else { rng.below(60) }) {
    @point_at(at + any_point(edit rng) * 8)
    @step()
  }

  _ = plant(edit @world, [(:hair, 1), (:crumb, 1)], at)
  for pointer in [1, 2] { @handle(:touch(pointer, :release)) }
}

test "whenever and however the ferret is poked, and whatever lies there, nothing opens" {
  set_time_limit(300s)
  var visit = first_sight, rng = random.new(1), pokes = 0
  while pokes < 250 {
    for _ in 0..8 { visit.step() }
    if visit.world.rounds.is_away() { continue }
    var poked = copy visit
    poked.poke_somehow(edit rng)
    expect poked.exhibits_opened == 0
    pokes += 1
  }
}

// What another finger does. Places are in 255ths of the window.
type Stray = press(x: u8, y: u8) | move(x: u8, y: u8) | release | leave

fn Stray.touch(self) -> Touch {
  match self {
    :press(x, y) => :press(vec2(F32(x), F32(y)) / 255)
    :move(x, y) => :move(vec2(F32(x), F32(y)) / 255)
    :release => :release
    :leave => :leave
  }
}

// One finger strokes the red sock or the floor beside it, and another does these things meanwhile.
fn stroked(is_on_sock: Bool, has_resting_finger: Bool, strays: [Stray]) -> Visit {
  var visit = first_sight
  start = visit.world.room.to_window(vec2(360, if is_on_sock { 365 } else { 250 }))
  if has_resting_finger { visit.handle(:touch(2, :press(vec2(0.01, 0.5)))) }
  visit.handle(:touch(1, :press(start)))
  for k in 0..6 {
    visit.handle(:touch(1, :move(start + vec2(F32(k + 1) * 0.03, 0))))
    if strays.get(k) is some(stray) { visit.handle(:touch(2, stray.touch())) }
    visit.step()
  }

  visit
}

test "a stroke has the same effect whatever another finger does" (
  is_on_sock: Bool,
  has_resting_finger: Bool,
  strays: [Stray; 6],
) {
  set_time_limit(300s)
  (alone, crowded) =
    (stroked(is_on_sock, false, []), stroked(is_on_sock, has_resting_finger, strays))
  expect crowded.exhibit is none and crowded.world.hand == alone.world.hand
  expect crowded.world.litter.ledger == alone.world.litter.ledger
  expect (crowded.world.litter.ledger.charge(:hand) != 0) == is_on_sock
}

// ## Prizes

// The seed's id, the ribbon and the size of what's on show.
fn Visit.on_show(self) -> (Size, Ribbon?, Size) {
  shown = @exhibit else panic("something is on show")
  expect shown.body.curls.size == shown.clump.size()
  (shown.clump.seed.id, shown.awards().ribbon, shown.clump.size())
}

test "each of two prizes is shown when it's won, and again when it's asked for" {
  var visit = first_sight, shows = List<(Size, Ribbon?, Size)>()
  for (recipe, ribbon) in [(third_prize, Ribbon.third), (second_prize, Ribbon.second)] {
    number = plant(edit visit.world, recipe, vec2(720, 120))
    seed = visit.world.litter.clump(number).seed.id
    visit.sweep_out()
    expect (visit.on_show().0, visit.on_show().1) == (seed, ribbon)
    shows.push(visit.on_show())

    // A specimen is never left in pieces.
    visit.run(1)
    visit.handle(:leave_in_pieces)
  }

  expect prizes(visit).map(prize => prize.awards.ribbon) == [:third, :second]
  for k in [1, 0, 1] {
    visit.handle(:show_prize(:won(k)))
    expect visit.on_show() == shows[k]
    expect prizes(visit)[k].name == name_of(visit.world.litter.ledger.shelf[k].clump)
    visit.handle(:put_back)
  }

  expect visit.exhibits_opened == 5
}

test "the aim picks the leader that's lifted, and another bunny can still be rolled out" {
  var visit = first_sight
  (_, crumby, _) = stage_three_bunnies(edit visit.world)
  visit.handle(:set_aim(:rosette(:crumb_catcher)))
  visit.handle(:lift_leader)
  expect visit.lifted() == crumby

  visit.handle(:put_back)
  visit.sweep_out()
  expect visit.exhibit?.awards() == Awards { ribbon: :second }
}

test "two prizes that reach the gap together are shown one after the other" {
  var visit = first_sight, ribbons = List<Ribbon?>()
  visit.handle(:touch(1, :press(vec2(0.5, 0.3))))
  visit.handle(:touch(1, :move(vec2(0.5, 0.2))))
  _ = plant(edit visit.world, third_prize, vec2(600, -20))
  _ = plant(edit visit.world, second_prize, vec2(840, -20))
  for _ in 0..2 {
    visit.step()
    ribbons.push(visit.exhibit?.awards().ribbon)
    visit.handle(:put_back)
  }

  expect ribbons.sorted_by(ribbon => ribbon?.fibers else 0) == [:third, :second]
}

test "earlier prizes come first on the shelf, even two that are alike, and leave the world alone" {
  var visit = first_sight
  earlier = [histories.prize(3), histories.prize(0), histories.prize(3)]
  for specimen in earlier { visit.handle(:bring_back(specimen)) }
  expect visit.exhibit is none and visit.world.litter.ledger == first_sight.world.litter.ledger

  _ = plant(edit visit.world, second_prize, vec2(720, 120))
  visit.sweep_out()
  expect visit.exhibit?.origin == :shelf(:won(0))
  shelf = earlier[..] + visit.world.litter.ledger.shelf
  expect prizes(visit).map(prize => prize.name) == shelf.map(specimen => name_of(specimen.clump))
  for k, prize in prizes(visit) {
    visit.handle(:show_prize(prize.slot))
    expect visit.exhibit?.clump == shelf[k].clump and visit.exhibit?.awards() == shelf[k].awards

    // This only closes it.
    visit.run(1)
    floor = copy visit.world.litter.ledger.floor
    visit.handle(:leave_in_pieces)
    expect visit.exhibit is none and visit.world.litter.ledger.floor == floor
  }
}

test "an earlier prize is already a round ball with its ears up when it comes out" {
  for clump in [histories.prize(0).clump, histories.largest(), histories.deepest()] {
    var visit = first_sight
    visit.handle(:bring_back(histories.specimen_of(clump)))
    visit.handle(:show_prize(:earlier(0)))
    body = visit.exhibit?.body else panic("it's on show")
    expect body.perk == 1 and body.sides.size == clump.size()

    // It has its share of fibers on every side, and few of them are far from its surface.
    places = List.filled_by(clump.size(), k => (body.point(k, 0) - body.at) / body.radius)
    for toward in [vec2(1, 0), vec2(-1, 0), vec2(0, 1), vec2(0, -1)] {
      expect places.count(place => place.dot(toward) > 0.4) > clump.size() / 10
    }

    expect places.count(place => place.length() < 1.3) > clump.size() * 8 / 10
    expect places.count(place => place.y < -1.3) > clump.size() / 20
  }
}

// ## Plucking

// A visit in which a clump like this one is all that's on the floor, and is on its stand.
fn showing(model: Clump) -> (Visit, Number) {
  var visit = first_sight
  number = stage_alone(edit visit.world, model)
  visit.lift(number)
  visit.run(1)
  (visit, number)
}

fn Visit.choose_and_pluck(edit self, span: Span) {
  @handle(:choose(span))
  @handle(:pluck(span))
}

fn Visit.clumps(self) -> List<Clump> {
  @world.litter.ledger.floor.values().map(fluff => fluff.clump)
}

// Whether the gap would open for a bunny, if it were steered there.
fn Visit.could_roll_out(self, number: Number) -> Bool {
  body = Body { ..@world.litter.bodies[number], at: @world.room.gap() }
  gap.is_open_to(number, body, @world.room, [number])
}

fn shown_measure(rosette: Rosette, clump: Clump) -> Text { figure(rosette, rosette.measure(clump)) }

const the_crumb = Span { start: 33, size: 1 }

test "plucking out a crumb wins Featherweight, and the prize is read back as it was won" {
  var (visit, number) = showing(clumps.with_a_crumb())
  whole = copy visit.world.litter.clump(number)
  expect (whole.size(), whole.weight, shown_measure(:featherweight, whole)) == (101, 192, "3.94")
  expect visit.world.litter.bodies[number].awards.is_empty()

  visit.choose_and_pluck(the_crumb)
  [rest, crumb] = visit.clumps() else panic("one piece came off")
  expect visit.exhibit is none and crumb.is_loose() and crumb.seed.kind == :crumb
  expect (rest.size(), rest.weight, shown_measure(:featherweight, rest)) == (100, 180, "4.20")
  expect name_of(rest) == name_of(whole) and rest.arrivals.size == 99

  visit.run(2)
  expect visit.world.litter.bodies[number].perk > 0.9
  visit.sweep_out()
  [prize] = visit.world.litter.ledger.shelf else panic("it was rolled out")
  expect prize.clump == rest and prize.awards == Awards { rosettes: [:featherweight] }
  expect record.read_back(record.write(prize)) == prize
}

test "plucking out a linty bunny trades Featherweight for Purebred, and unfolds the rows" {
  var (visit, number) = showing(clumps.with_a_linty_guest())
  whole = copy visit.world.litter.clump(number)
  measures = [Rosette.featherweight, :purebred]
  expect (whole.size(), outline.rows(whole).size) == (160, 4)
  expect measures.map(rosette => shown_measure(rosette, whole)) == ["4.96", "50%"]
  expect visit.world.litter.bodies[number].awards.in_words() == "Featherweight"

  visit.choose_and_pluck(Span { start: 70, size: 60 })
  [rest, guest] = visit.clumps() else panic("one piece came off")
  expect measures.map(rosette => shown_measure(rosette, rest)) == ["4.00", "80%"]
  expect visit.world.litter.bodies[number].awards.in_words() == "Purebred"
  expect outline.rows(rest).size == 100 and outline.rows(rest).all(row => row.children.is_empty())
  expect guest == whole.arrivals[69].clump and guest.size() == 60
}

test "plucking out one of twelve bunnies loses Dynasty and shuts the gap, and the rest keep their times" {
  var (visit, number) = showing(clumps.dynasty())
  whole = copy visit.world.litter.clump(number)
  expect visit.world.litter.bodies[number].awards.in_words() == "Dynasty"
  expect visit.could_roll_out(number)

  visit.choose_and_pluck(Span { start: 100, size: 20 })
  (rest, body) = (visit.world.litter.clump(number), visit.world.litter.bodies[number])
  expect (rest.size(), shown_measure(:dynasty, rest)) == (240, "11")
  expect body.awards.is_empty() and not visit.could_roll_out(number)
  expect rest.arrivals == whole.arrivals[..23] + whole.arrivals[24..]
  expect rest.arrivals[22..24].map(arrival => arrival.snag.second) == [23, 25]
}

test "the slider makes no difference to a pluck, nor the chosen row to the other two buttons" {
  for (request, fibers, crumbs) in [
    (Request.pluck(the_crumb), 100, 0),
    (Request.leave_in_pieces, 96, 1),
    (Request.put_back, 101, 1),
  ] {
    var (visit, number) = showing(clumps.with_a_crumb())
    before = copy visit.world.litter
    visit.handle(:choose(the_crumb))
    visit.handle(:set_picked(5))
    visit.run(1)
    expect visit.world.litter == before

    visit.handle(request)
    rest = visit.world.litter.clump(number)
    expect (rest.size(), rest.fibers.count(fiber => fiber.kind == :crumb)) == (fibers, crumbs)
  }
}

test "a fiber under a folded row is chosen by its leaf, and plucked" {
  var (visit, number) = showing(clumps.with_a_linty_guest())
  visit.run(5)
  shown = copy visit.exhibit else panic("it's on show")
  leaf = shown.stand(visit.world.room).place_of(shown.tree.leaves[159].at, shown.seconds)
  visit.handle(:choose_at(visit.world.room.to_window(leaf)))
  visit.handle(:pluck(Span { start: 159, size: 1 }))
  expect visit.world.litter.clump(number).fibers == shown.clump.fibers[..159]
  expect visit.world.litter.bodies[number].awards.in_words() == "Featherweight"
}

test "plucking the lint out of a tuft of two leaves two loose fibers" {
  var (visit, _) = showing(clumps.made_of([(:hair, 1), (:lint, 1)]))
  visit.choose_and_pluck(Span { start: 1, size: 1 })
  expect visit.clumps().map(clump => (clump.seed.kind, clump.size())) == [(:hair, 1), (:lint, 1)]
}

test "nothing is plucked but a whole piece that's chosen, from a floor bunny on its stand" {
  var (visit, number) = showing(clumps.with_a_linty_guest())
  before = copy visit.world.litter
  guest = Span { start: 70, size: 60 }
  for (start, size) in [(0, 1), (1, 69), (70, 1), (71, 1), (130, 30), (160, 1)] {
    visit.choose_and_pluck(Span { start, size })
  }

  // Another piece has been chosen since the page spoke of this one.
  visit.handle(:choose(Span { start: 1, size: 1 }))
  visit.handle(:pluck(guest))
  expect visit.exhibit is not none

  visit.lift(number)
  visit.run(0.25)
  visit.choose_and_pluck(guest)

  visit.handle(:bring_back(histories.specimen_of(clumps.with_a_linty_guest())))
  visit.handle(:show_prize(:earlier(0)))
  visit.run(1)
  visit.choose_and_pluck(guest)
  expect visit.exhibit is not none and visit.world.litter == before
}

// ## Only what's rolled out is a prize

// Moves the pointer onto a bunny, clicks it, and waits until it's on its stand.
fn Visit.click_on(edit self, number: Number) {
  for short in [F32(12), 0] {
    @point_at(@world.litter.bodies[number].at + vec2(short, 0))
    @run(0.1)
  }

  @press_at(@world.litter.bodies[number].at)
  @release()
  expect @lifted() == number
  @run(1)
}

const the_guest = Span { start: 200, size: 100 }

// A Featherweight has just come off a bunny that's this far from the middle of the gap.
fn parted_near_the_gap(distance: F32, request: Request) -> Visit {
  var visit = first_sight
  visit.click_on(stage_a_pair(edit visit.world, vec2(720, distance), vec2(720, distance - 60)))
  for step in [Request.choose(the_guest), :set_picked(1), request] { visit.handle(step) }
  expect visit.clumps().filter(clump => clump.is_bunny()).map(clump => clump.size()) == [200, 100]
  visit
}

test "a piece with an award that's taken off near the gap stays on the floor" {
  var visit = parted_near_the_gap(
    each(240, 160, 180, 200, 220, 260, 280, 300),
    each(Request.pluck(the_guest), :leave_in_pieces),
  )
  visit.run(10)
  expect visit.world.litter.ledger.shelf.size == 0
  expect visit.clumps().sum(clump => clump.fibers.count(fiber => fiber.id < 300)) == 300
}

test "a piece that has just been plucked can be swept out at once" {
  var visit = parted_near_the_gap(240, :pluck(the_guest))
  visit.sweep_out()
  [prize] = visit.world.litter.ledger.shelf else panic("it was rolled out")
  expect prize.clump.size() == 100 and prize.awards == Awards { rosettes: [:featherweight] }
  expect record.read_back(record.write(prize)) == prize
}

// A place in front of the gap, at least this far from the fringe.
fn before_the_gap(x: u8, y: u8, least: F32) -> Vec2 { vec2(560 + F32(x) * 1.25, least + F32(y)) }

type Parting = pluck_the_guest | pluck(fiber: u8) | pick_off(pieces: u8)

// The award may be a piece's, or that of what's left, or a neighbor's that they bump into.
test "however a bunny is taken apart, and whatever is blowing, that wins no prize" (
  place: (u8, u8),
  guest_heading: u8,
  is_purebred: Bool,
  neighbor: u8?,
  wind: u8,
  parting: Parting,
) {
  set_time_limit(300s)
  var visit = first_sight
  at = before_the_gap(place.0, place.1, 160)
  guest_at = at - direction(F32(guest_heading) / 40 + 1.5) * 60
  host = stage_a_pair(edit visit.world, at, guest_at, wool: if is_purebred { 190 } else { 0 })
  if neighbor is some(x) {
    _ = plant(edit visit.world, featherweight, before_the_gap(x, 0, 40))
  }

  visit.click_on(host)
  blow_at_the_gap(edit visit.world, F32(wind) * 4)
  match parting {
    :pluck_the_guest => visit.choose_and_pluck(the_guest)
    :pluck(fiber) => visit.choose_and_pluck(Span { start: 1 + Size(fiber) % 199, size: 1 })
    :pick_off(pieces) => {
      visit.handle(:set_picked(1 + Size(pieces)))
      visit.handle(:leave_in_pieces)
    }
  }

  expect visit.exhibit is none
  visit.run(2)
  expect visit.world.litter.ledger.shelf.size == 0
}

test "a piece that's plucked near the gap stays in, though the pointer then sets off from the button" {
  var visit = parted_near_the_gap(200, :pluck(the_guest))
  for k in 0..120 {
    visit.point_at(vec2(1340 - F32(k), 500))
    visit.step()
  }

  expect visit.world.litter.ledger.shelf.size == 0
}

// The pointer moves near a Purebred and leaves. Ten seconds pass between these two lists of
// requests, and then a gale blows at the gap.
fn is_won_after_ten_seconds(opening: [Request], closing: [Request]) -> Bool {
  var visit = first_sight
  number = stage_alone(edit visit.world, clumps.made_of([(:red_wool, 100)]))
  for x in [F32(720), 725] { visit.point_at(vec2(x, 300)) }
  visit.step()
  visit.handle(:touch(1, :leave))

  for request in opening { visit.handle(request) }
  visit.run(10)
  for request in closing { visit.handle(request) }

  for _ in 0..2 * 60 {
    blow_at_the_gap(edit visit.world, 900)
    visit.step()
  }

  expect visit.world.litter.bodies.get(number) is none
    or visit.world.litter.bodies[number].at.y < 20
  not visit.world.litter.ledger.shelf.is_empty()
}

test "steering doesn't run out while the world waits for an exhibit or the card" {
  expect is_won_after_ten_seconds([:lift_leader], [:put_back])
  expect is_won_after_ten_seconds([:open_card], [:close_card])
  expect not is_won_after_ten_seconds([], [])
}
