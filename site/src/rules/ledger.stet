// The record of where every fiber and all of the charge is. Other modules can only change a Ledger
// through these methods, so its rules hold whatever the wind, the ferret or the viewer does.
import ./awards { Awards }
import ./clump { Arrival, Clump, Plucking }
import ./fiber { Dye, Fiber, Kind, copies }
import ./snag { Snag, ties }

pub const fibers_per_sock = 160

// Each thing on the floor has a number, which is never used again.
pub type Number = Size

// Something on the floor, which is either a loose fiber or a clump of several.
pub data Fluff { clump: Clump, charge: Int = 0 }

pub data Sock { fibers: List<Fiber> = [], charge: Int = 0 }

// A clump that has been rolled out from under the sofa, and judged.
pub type Specimen { pub readonly clump: Clump, pub readonly awards: Awards }
  claim @awards == Awards.of(@clump) and not @awards.is_empty()

// Gives none if the clump deserves no award.
pub fn Specimen.of(take clump: Clump) -> Specimen? {
  awards = Awards.of(clump)
  if awards.is_empty() { none } else { Specimen { clump, awards } }
}

// Whatever can hold a charge. The ground is the floorboards, into which charge slowly leaks.
pub type Holder = hand | ferret | ground | sock(Dye) | fluff(Number)

// `kinds` has the kind of each fiber that has ever come under the sofa, by its id.
pub type Ledger {
  pub readonly kinds: List<Kind> = [],
  pub readonly socks: [Sock; 6] = [Sock {}; 6],
  pub readonly floor: Map<Number, Fluff> = Map(),
  pub readonly shelf: List<Specimen> = [],
  hand_charge: Int = 0,
  ferret_charge: Int = 0,
  ground_charge: Int = 0,
  next_number: Number = 0,
}
  // Every fiber that has come is in exactly one place, and no other fiber is anywhere.
  claim every fiber: Fiber {
    @socks.sum(sock => copies(sock.fibers, fiber))
        + @floor.values().sum(fluff => copies(fluff.clump.fibers, fiber))
        + @shelf.sum(specimen => copies(specimen.clump.fibers, fiber))
      == (if fiber.id < @kinds.size and @kinds[fiber.id] == fiber.kind { 1 } else { 0 })
  }
  // All of the charge adds up to nothing.
  claim @hand_charge
      + @ferret_charge
      + @ground_charge
      + @socks.sum(sock => sock.charge)
      + @floor.values().sum(fluff => fluff.charge)
    == 0
  // A sock holds only its own wool, and no more than a new one does.
  claim every dye: Dye {
    fibers = @socks[Int(dye)].fibers
    fibers.size <= fibers_per_sock and fibers.all(fiber => fiber.kind == dye.wool)
  }
  claim every number, _ in @floor { number < @next_number }

// Whatever was or wasn't on the floor is still just so, with its history and its charge, apart from
// the things with these numbers.
spec fn Ledger.has_floor_of(self, before: Ledger, but: [Number]) -> Bool {
  every number: Number {
    but.has(number) or @floor.get(number) == before.floor.get(number)
  }
}

spec fn Ledger.has_socks_of(self, before: Ledger, but: Dye) -> Bool {
  every dye: Dye { dye == but or @sock(dye) == before.sock(dye) }
}

// No fiber has come, moved or been joined to another, though charge may have moved.
pub spec fn Ledger.has_fibers_of(self, before: Ledger) -> Bool {
  @kinds == before.kinds
    and @shelf == before.shelf
    and @load() == before.load()
    and (every dye: Dye { @sock(dye).fibers == before.sock(dye).fibers })
    and (every number: Number { @floor.get(number)?.clump == before.floor.get(number)?.clump })
}

// Each clump that was on the floor is still there with the same history, apart from this one.
pub spec fn Ledger.keeps_clumps_of(self, before: Ledger, but: Number?) -> Bool {
  every number, fluff in before.floor {
    @floor.has(number) and (but == number or @floor[number].clump == fluff.clump)
  }
}

pub fn Ledger.new() -> Ledger { Ledger {} }

pub fn Ledger.sock(self, dye: Dye) -> read Sock { @socks[Int(dye)] }

// ## Fibers

// A new fiber comes in from the room, and lies loose on the floor.
pub fn Ledger.admit(edit self, kind: Kind) -> Number {
  claim @kinds == old @kinds + [kind]
  claim not (old @floor).has(result)
  claim @floor.get(result) == Fluff { clump: Clump(Fiber { id: old @kinds.size, kind }) }
  claim @has_floor_of(old self, but: [result]) and @load() == (old self).load() + 1
  claim identical(self, Ledger {
    ..old self,
    kinds: @kinds,
    floor: @floor,
    next_number: @next_number,
  })

  @floor[@next_number] = Fluff { clump: Clump(Fiber { id: @kinds.size, kind }) }
  @kinds.push(kind)
  @next_number += 1
  @next_number - 1
}

// A sock comes in from the room whole, since any holes in it have been darned with new fibers.
pub fn Ledger.admit_sock(edit self, dye: Dye) {
  claim @kinds.size >= old @kinds.size and @kinds[..old @kinds.size] == old @kinds
  spec worn = (old self).sock(dye)
  claim @sock(dye).fibers.size == fibers_per_sock and @sock(dye).charge == worn.charge
  claim @sock(dye).fibers[..worn.fibers.size] == worn.fibers
  claim @has_socks_of(old self, but: dye)
  claim identical(self, Ledger { ..old self, kinds: @kinds, socks: @socks })

  for _ in @sock(dye).fibers.size..fibers_per_sock { @knit(dye) }
}

fn Ledger.knit(edit self, dye: Dye) {
  proved require @sock(dye).fibers.size < fibers_per_sock
  claim @kinds == old @kinds + [dye.wool]

  @socks[Int(dye)].fibers.push(Fiber { id: @kinds.size, kind: dye.wool })
  @kinds.push(dye.wool)
}

// One fiber comes out of a sock and lies loose, unless the sock has none left.
pub fn Ledger.shed(edit self, dye: Dye) -> Number? {
  spec before = (old self).sock(dye)
  claim (result is none) == before.fibers.is_empty()
  claim if result is some(number) {
    not (old @floor).has(number)
      and @floor.get(number) is some(fluff)
      and fluff == Fluff { clump: Clump(fluff.clump.seed) }
      and before == Sock { ..@sock(dye), fibers: @sock(dye).fibers + [fluff.clump.seed] }
      and @has_floor_of(old self, but: [number])
      and @load() == (old self).load() + 1
  } else {
    identical(self, old self)
  }

  claim @has_socks_of(old self, but: dye)
  claim identical(self, Ledger {
    ..old self,
    socks: @socks,
    floor: @floor,
    next_number: @next_number,
  })

  fiber = try @socks[Int(dye)].fibers.pop()
  @floor[@next_number] = Fluff { clump: Clump(fiber) }
  @next_number += 1
  @next_number - 1
}

// Makes the guest part of the host, if the snag holds them together.
pub fn Ledger.join(edit self, host: Number, guest: Number, snag: Snag) -> Bool {
  claim result
    == (host != guest
      and (old @floor).get(host) is some(one)
      and (old @floor).get(guest) is some(other)
      and ties(snag, one.clump.fibers, other.clump.fibers))
  claim if result {
    (one, other, both) = ((old @floor)[host], (old @floor)[guest], @floor[host])
    not @floor.has(guest)
      and both.clump.seed == one.clump.seed
      and both.clump.arrivals == one.clump.arrivals + [Arrival { clump: other.clump, snag }]
      and both.charge == one.charge + other.charge
  } else {
    identical(self, old self)
  }

  claim @has_floor_of(old self, but: [host, guest]) and @load() == (old self).load()
  claim identical(self, Ledger { ..old self, floor: @floor })

  if host == guest or not @floor.has(host) or not @floor.has(guest) { return false }
  if not snag.holds(@floor[host].clump.fibers, @floor[guest].clump.fibers) { return false }
  joining = @floor.swap_remove(guest) else panic("the guest was just found")
  @floor[host].charge += joining.charge
  @floor[host].clump.absorb(joining.clump, snag)
  true
}

// Picks the last thing that joined a clump off it, and leaves that on the floor with no charge.
pub fn Ledger.pick(edit self, number: Number) -> Number? {
  spec latest = (old @floor).get(number)?.clump.arrivals.last()
  claim if result is some(piece) {
    (whole, rest) = ((old @floor)[number], @floor[number])
    latest is some(arrival)
      and not (old @floor).has(piece)
      and @floor.get(piece) == Fluff { clump: arrival.clump }
      and rest.clump.seed == whole.clump.seed
      and rest.clump.arrivals + [arrival] == whole.clump.arrivals
      and rest.charge == whole.charge
      and @has_floor_of(old self, but: [number, piece])
      and @load() == (old self).load()
  } else {
    latest is none and identical(self, old self)
  }

  claim identical(self, Ledger { ..old self, floor: @floor, next_number: @next_number })

  if not @floor.has(number) { return none }
  piece = try @floor[number].clump.pick()
  @floor[@next_number] = Fluff { clump: piece }
  @next_number += 1
  @next_number - 1
}

// Plucks out the arrival at this position, and leaves what comes off on the floor with no charge.
pub fn Ledger.pluck(edit self, number: Number, position: Size) -> List<Number> {
  require @floor.has(number) and position < @floor[number].clump.arrivals.size
  claim if (old @floor)[number].clump.plucking(position) returns foretold {
    @floor.get(number) == Fluff { ..(old @floor)[number], clump: foretold.rest }
      and result.size == foretold.pieces.size
      and every k, piece in result { @floor.get(piece) == Fluff { clump: foretold.pieces[k] } }
  }

  claim every k, piece in result { not (old @floor).has(piece) and not result[..k].has(piece) }
  claim @has_floor_of(old self, but: [number] + result) and @load() == (old self).load()
  claim identical(self, Ledger { ..old self, floor: @floor, next_number: @next_number })

  Plucking { rest, pieces } = take @floor[number].clump.plucking(position)
  @floor[number].clump = rest
  spec kept = @floor[number]
  var numbers = List<Number>()
  for k, piece in pieces {
    invariant numbers.size == k and @next_number == old @next_number + k
    invariant every j, other in numbers {
      other == old @next_number + j and @floor.get(other) == Fluff { clump: pieces[j] }
    }

    invariant @floor.get(number) == kept
    invariant @has_floor_of(old self, but: [number] + numbers)
    invariant every other, _ in @floor { other < @next_number }
    invariant @floor.values().sum(fluff => fluff.charge)
      == (old @floor).values().sum(fluff => fluff.charge)
    invariant @load() + pieces[k..].sum(left => left.fibers.size) == (old self).load()
    invariant every fiber: Fiber {
      @floor.values().sum(fluff => copies(fluff.clump.fibers, fiber))
          + pieces[k..].sum(left => copies(left.fibers, fiber))
        == (old @floor).values().sum(fluff => copies(fluff.clump.fibers, fiber))
    }

    @floor[@next_number] = Fluff { clump: piece }
    numbers.push(@next_number)
    @next_number += 1
  }

  numbers
}

// Moves a clump to the shelf, whole, if it has earned an award. Its charge goes to the ground.
pub fn Ledger.shelve(edit self, number: Number) -> Bool {
  claim result
    == ((old @floor).get(number) is some(fluff) and not Awards.of(fluff.clump).is_empty())
  claim if result {
    prize = (old @floor)[number]
    Specimen.of(prize.clump) is some(specimen)
      and specimen.clump == prize.clump
      and @shelf == old @shelf + [specimen]
      and not @floor.has(number)
      and @load() == (old self).load() - prize.clump.size()
      and @ground_charge == old @ground_charge + prize.charge
  } else {
    identical(self, old self)
  }

  claim @has_floor_of(old self, but: [number])
  claim identical(self, Ledger {
    ..old self,
    floor: @floor,
    shelf: @shelf,
    ground_charge: @ground_charge,
  })

  if not @floor.has(number) { return false }
  specimen = Specimen.of(@floor[number].clump) else return false
  leaving = @floor.swap_remove(number) else panic("it was just found")
  @ground_charge += leaving.charge
  @shelf.push(specimen)
  true
}

// How many fibers are on the floor, as the claims state it.
pub spec fn Ledger.load(self) -> Int { @floor.values().sum(fluff => fluff.clump.fibers.size) }

pub fn Ledger.fibers_on_floor(self) -> Int {
  claim result == @load()

  var total = 0
  for _, fluff in @floor { total += fluff.clump.size() }
  total
}

// ## Charge

pub fn Ledger.charge(self, holder: Holder) -> Int {
  match holder {
    :hand => @hand_charge
    :ferret => @ferret_charge
    :ground => @ground_charge
    :sock(dye) => @sock(dye).charge
    :fluff(number) => @floor.get(number)?.charge else 0
  }
}

fn Ledger.has(self, holder: Holder) -> Bool {
  if holder is :fluff(number) { @floor.has(number) } else { true }
}

// Rubbing gives a sock a charge of its own polarity, and the rubber just as much of the opposite.
pub fn Ledger.rub(edit self, dye: Dye, rubber: Holder, amount: Size) {
  proved require rubber is :hand | :ferret
  claim @has_fibers_of(old self)
  claim @charge(:sock(dye)) == (old self).charge(:sock(dye)) + dye.polarity * amount
  claim @charge(rubber) == (old self).charge(rubber) - dye.polarity * amount
  claim every other: Holder {
    other == rubber or other == :sock(dye) or @charge(other) == (old self).charge(other)
  }

  @conduct(rubber, :sock(dye), dye.polarity * amount)
}

// Moves some charge from one holder to another.
pub fn Ledger.conduct(edit self, from: Holder, to: Holder, amount: Int) {
  require @has(from) and @has(to)
  claim @has_fibers_of(old self)
  claim every holder: Holder {
    @charge(holder) - (old self).charge(holder)
      == (if holder == to { amount } else { 0 }) - (if holder == from { amount } else { 0 })
  }

  for (holder, change) in [(from, -amount), (to, amount)] {
    match holder {
      :hand => @hand_charge += change
      :ferret => @ferret_charge += change
      :ground => @ground_charge += change
      :sock(dye) => @socks[Int(dye)].charge += change
      :fluff(number) => @floor[number].charge += change
    }
  }
}
