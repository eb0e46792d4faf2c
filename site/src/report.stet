// What the page says about the world, in words and numbers.
import shading { Vec2, vec2 }
import ./history/exhibit { Origin, ShelfSlot }
import ./history/names { name_of }
import ./rules/awards { Aim, Award, Awards }
import ./rules/clump { Clump }
import ./rules/fiber { Dye }
import ./rules/judging { Ribbon }
import ./rules/rosettes { Measure, Rosette, fibers_for_a_rosette }
import ./visit { Visit }
import ./wording { tip_for }
import ./world { Target, World }

// How the leading bunny is doing. `colors` are the dyes that it has enough of to count. It has a
// `standing` while the aim is a rosette.
pub data Leader {
  name: Text,
  fibers: Size,
  colors: List<Dye>,
  ribbon: Ribbon?,
  standing: Standing? = none,
}

pub data Standing { rosette: Rosette, measure: Measure, is_held: Bool }

// Whether it has what the viewer is aiming for.
pub fn Leader.is_ready(self) -> Bool { @standing?.is_held else (@ribbon is not none) }

// The ribbon to aim for next, or the best one if it has them all.
pub fn Leader.goal(self) -> Ribbon {
  match @ribbon {
    none => :third
    some(:third) => :second
    else => :first
  }
}

// The clump that's on show, where it came from, and the awards that it holds.
pub data Subject { serial: Size, origin: Origin, clump: Clump, awards: Awards }

pub data Prize { slot: ShelfSlot, name: Text, awards: Awards }

pub fn prizes(visit: Visit) -> List<Prize> {
  visit.slots().map(slot => {
    specimen = visit.prize(slot)
    Prize { slot, name: name_of(specimen.clump), awards: specimen.awards }
  })
}

// `prey` is the name of the bunny that the ferret is after.
pub data Report {
  aim: Aim = :ribbons,
  leader: Leader? = none,
  is_playing: Bool = false,
  is_charged: Bool = false,
  prey: Text? = none,
  under_hand: Target = :floor,
}

pub fn Report.of(world: World) -> Report {
  ledger = world.litter.ledger
  Report {
    aim: world.aim,
    leader: world.leader().map(number => leader_of(world.litter.clump(number), world.aim)),
    is_playing: world.hand.is_playing(),
    is_charged: ledger.charge(:hand).abs() > 100,
    prey: world.prey().map(number => name_of(world.litter.clump(number))),
    under_hand: world.under_hand(),
  }
}

fn leader_of(clump: Clump, aim: Aim) -> Leader {
  Leader {
    name: name_of(clump),
    fibers: clump.size(),
    colors: judging.colors(clump),
    ribbon: judging.best_ribbon(clump),
    standing: if aim is :rosette(rosette) {
      Standing { rosette, measure: rosette.measure(clump), is_held: rosette.is_held_by(clump) }
    } else {
      none
    },
  }
}

// What the viewer could usefully do next.
pub fn Report.hint(self) -> Text {
  if @prey is some(name) {
    return "The ferret has its eye on {name}. Poke the ferret to shoo it away."
  }

  leader = @leader else return "Move the pointer to make drafts, and roll the fluff together."
  if leader.standing is some(standing) { return leader.advice_on(standing) }
  if leader.ribbon is some(ribbon) {
    more = if ribbon == :first { "" } else { ", or keep growing it" }
    return "{leader.call_to_roll_out(:ribbon(ribbon))}{more}."
  }

  if @is_charged { return "Your hand is charged, so fluff will follow it." }
  if leader.fibers < 150 or not @is_playing {
    return "Move to make a draft, and hold down for a stronger one. Click a bunny to pick it apart."
  }

  if leader.colors.size < leader.goal().colors {
    return "The judges like color. Press on a sock, and rub it."
  }

  "Tumble the bunnies into each other to make a larger one."
}

fn Leader.advice_on(self, standing: Standing) -> Text {
  award = Award.rosette(standing.rosette)
  if standing.is_held { return "{@call_to_roll_out(award)}." }
  if @fibers >= fibers_for_a_rosette { return tip_for(award) }
  "Grow {@name} to {fibers_for_a_rosette} fibers. {tip_for(award)}"
}

fn Leader.call_to_roll_out(self, award: Award) -> Text {
  "{award.label()} is yours: roll {@name} out through the gap in the fringe"
}

// Where the leading bunny's name tag goes, from (0, 0) to (1, 1) across the window. If the ferret
// is after it, then its name is on the warning mark instead.
pub fn tag_place(world: World) -> Vec2? {
  leader = try world.leader()
  if leader == world.prey() { return none }
  body = world.litter.bodies[leader]
  world.room.to_window((body.at + vec2(0, body.radius * 1.15)).min(world.room.size - 80))
}

// The place that the warning mark points to, which is the top of the ferret's prey.
pub fn mark_place(world: World) -> Vec2? {
  body = world.litter.bodies[try world.prey()]
  world.room.to_window(body.at - vec2(0, body.radius * 0.8))
}
