// What's written down about a prize, so that it outlasts the visit in which it was won. Anyone may
// have changed a record since, so a specimen only comes back by having its joins made again.
import json { Json }
import ../motion/litter { most_fibers }
import ../rules/clump { Clump, had_room_for_the_next }
import ../rules/fiber { Fiber }
import ../rules/judging { Ribbon }
import ../rules/ledger { Specimen }
import ../rules/snag { Snag, ties }

// A name, contents, a weight and rosettes all follow from the history, so they aren't written down.
pub data Record { ribbon: Ribbon?, history: History }
pub data History { seed: Fiber, joins: List<Join> }
pub data Join { guest: History, snag: Snag }

Record is Json { is_saved = true }

pub fn Record.of(specimen: Specimen) -> Record {
  Record { ribbon: specimen.awards.ribbon, history: History.of(specimen.clump) }
}

// Gives none if the record breaks a rule of histories, snags or awards.
pub fn Record.specimen(self) -> Specimen? {
  claim if result is some(prize) { prize.awards.ribbon == @ribbon }

  prize = try Specimen.of(try @history.replay())
  if could_have_grown(prize.clump) and prize.awards.ribbon == @ribbon { prize } else { none }
}

// A prize comes back with the same history, contents and awards.
pub proof fn comes_back_as_it_was_won(prize: Specimen) {
  require prize.clump.size() <= 2600 and could_have_grown(prize.clump)
  claim Record.of(prize).specimen() == prize
}

pub fn write(specimen: Specimen) -> Text {
  json.encode_deep(Record.of(specimen)) catch _ { panic("a guest is never larger than its host") }
}

pub fn read_back(text: Str) -> Specimen? { (try json.try_decode<Record>(text)).specimen() }

// The history has this clump's seed, and then each thing that joined it, by the same snag.
spec fn History.tells_of(self, clump: Clump) -> Bool {
  @seed == clump.seed and @joins.size == clump.arrivals.size and every k, join in @joins {
    join.snag == clump.arrivals[k].snag and join.guest.tells_of(clump.arrivals[k].clump)
  }
}

fn History.of(clump: Clump) -> History {
  claim result.tells_of(clump)

  History {
    seed: clump.seed,
    joins: clump.arrivals.map(arrival => Join {
      guest: History.of(arrival.clump),
      snag: arrival.snag,
    }),
  }
}

// Gives none if a snag doesn't hold, or the clump grows larger than any floor could have held.
fn History.replay(self) -> Clump? {
  claim if result is some(clump) { @tells_of(clump) and clump.size() <= 2600 }
  claim every clump: Clump {
    if @tells_of(clump) and clump.size() <= 2600 { result == clump }
  }

  var host = Clump(@seed)
  for k, join in @joins {
    invariant host.seed == @seed and host.arrivals.size == k and host.size() <= 2600
    invariant every j in 0..k {
      @joins[j].snag == host.arrivals[j].snag and @joins[j].guest.tells_of(host.arrivals[j].clump)
    }

    invariant every clump: Clump {
      if @tells_of(clump) and clump.size() <= 2600 { host.arrivals == clump.arrivals[..k] }
    }

    prove every clump: Clump {
      if @tells_of(clump) and clump.size() <= 2600 {
        next = clump.arrivals[k].clump
        ties(join.snag, host.fibers, next.fibers) and host.size() + next.size() <= clump.size()
      }
    } by {
      if @tells_of(clump) and clump.size() <= 2600 { had_room_for_the_next(clump, host) }
    }

    guest = try join.guest.replay()
    if host.size() + guest.size() > most_fibers { return none }
    if not join.snag.holds(host.fibers, guest.fibers) { return none }
    host.absorb(guest, join.snag)
  }

  host
}

// No fiber is in it twice, and it was always the smaller of two that joined the larger.
fn could_have_grown(clump: Clump) -> Bool {
  Set.of(clump.fibers.map(fiber => fiber.id)).size == clump.size() and has_no_larger_guest(clump)
}

fn has_no_larger_guest(clump: Clump) -> Bool {
  var size = 1
  for arrival in clump.arrivals {
    if arrival.clump.size() > size or not has_no_larger_guest(arrival.clump) { return false }
    size += arrival.clump.size()
  }

  true
}
