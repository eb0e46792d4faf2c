// The record of where every fiber and all of the charge is. Other modules can only change a Ledger
// through these methods, so its rules hold whatever the wind, the ferret or the viewer does.
import ./clump { Arrival, Clump }
import ./fiber { Dye, Fiber, Kind }
import ./judging { Ribbon, award }
import ./snag { Snag, ties }

pub const fibers_per_sock = 160

// Each thing on the floor has a number, which is never used again.
pub type Number = Size

// Something on the floor, which is either a loose fiber or a clump of several.
pub data Fluff { clump: Clump, charge: Int = 0 }

pub data Sock { fibers: List<Fiber> = [], charge: Int = 0 }

// A clump that has been rolled out from under the sofa, and judged.
pub data Specimen { clump: Clump, ribbon: Ribbon }

// Whatever can hold a charge. The ground is the floorboards, into which charge slowly leaks.
pub type Holder = hand | ferret | ground | sock(Dye) | fluff(Number)

// `kinds` has the kind of each fiber that has ever come under the sofa, by its id.
pub type Ledger {
  pub readonly kinds: List<Kind> = [],
  pub readonly socks: [Sock; 6] = [Sock {}; 6],
  pub readonly floor: Map<Number, Fluff> = Map(),
  pub readonly shelf: List<Specimen> = [],
  hand_charge: Int = 0,
  ferret_charge: Int = 0,
  ground_charge: Int = 0,
  next_number: Number = 0,
}
  // Every fiber that has come is in exactly one place, and no other fiber is anywhere.
  claim every fiber: Fiber {
    @socks.sum(sock => copies(sock.fibers, fiber))
        + @floor.values().sum(fluff => copies(fluff.clump.fibers, fiber))
        + @shelf.sum(specimen => copies(specimen.clump.fibers, fiber))
      == (if fiber.id < @kinds.size and @kinds[fiber.id] == fiber.kind { 1 } else { 0 })
  }
  // All of the charge adds up to nothing.
  claim @hand_charge
      + @ferret_charge
      + @ground_charge
      + @socks.sum(sock => sock.charge)
      + @floor.values().sum(fluff => fluff.charge)
    == 0
  claim every specimen in @shelf { award(specimen.clump) == specimen.ribbon }
  claim every number, _ in @floor { number < @next_number }

spec fn copies(fibers: [Fiber], fiber: Fiber) -> Int { fibers.count(other => other == fiber) }

pub fn Ledger.new() -> Ledger { Ledger {} }

pub fn Ledger.sock(self, dye: Dye) -> read Sock { @socks[Int(dye)] }

// ## Fibers

// A new fiber comes in from the room, and lies loose on the floor.
pub fn Ledger.admit(edit self, kind: Kind) -> Number {
  claim @kinds == old @kinds + [kind]
  claim @floor.get(result)?.clump.fibers == [Fiber { id: old @kinds.size, kind }]

  @floor[@next_number] = Fluff { clump: Clump(Fiber { id: @kinds.size, kind }) }
  @kinds.push(kind)
  @next_number += 1
  @next_number - 1
}

// A sock comes in from the room whole, since any holes in it have been darned with new fibers.
pub fn Ledger.admit_sock(edit self, dye: Dye) {
  claim @kinds.size >= old @kinds.size and @kinds[..old @kinds.size] == old @kinds

  for _ in @sock(dye).fibers.size..fibers_per_sock { @knit(dye) }
}

fn Ledger.knit(edit self, dye: Dye) {
  claim @kinds == old @kinds + [dye.wool]

  @socks[Int(dye)].fibers.push(Fiber { id: @kinds.size, kind: dye.wool })
  @kinds.push(dye.wool)
}

// One fiber comes out of a sock and lies loose, unless the sock has none left.
pub fn Ledger.shed(edit self, dye: Dye) -> Number? {
  claim @kinds == old @kinds
  claim (result is none) == (old self).sock(dye).fibers.is_empty()

  fiber = try @socks[Int(dye)].fibers.pop()
  @floor[@next_number] = Fluff { clump: Clump(fiber) }
  @next_number += 1
  @next_number - 1
}

// Makes the guest part of the host, if the snag holds them together.
pub fn Ledger.join(edit self, host: Number, guest: Number, snag: Snag) -> Bool {
  claim @kinds == old @kinds
  claim result
    == (host != guest
      and (old @floor).get(host) is some(one)
      and (old @floor).get(guest) is some(other)
      and ties(snag, one.clump.fibers, other.clump.fibers))
  claim if result {
    not @floor.has(guest)
      and @floor[host].clump.arrivals
        == (old @floor)[host].clump.arrivals + [Arrival { clump: (old @floor)[guest].clump, snag }]
  } else {
    identical(self, old self)
  }

  if host == guest or not @floor.has(host) or not @floor.has(guest) { return false }
  if not snag.holds(@floor[host].clump.fibers, @floor[guest].clump.fibers) { return false }
  joining = @floor.swap_remove(guest) else panic("the guest was just found")
  @floor[host].charge += joining.charge
  @floor[host].clump.absorb(joining.clump, snag)
  true
}

// Picks the last thing that joined a clump off it, and leaves that on the floor.
pub fn Ledger.pick(edit self, number: Number) -> Number? {
  claim @kinds == old @kinds
  spec latest = (old @floor).get(number)?.clump.arrivals.last()
  claim if result is some(piece) {
    latest is some(arrival) and @floor.get(piece)?.clump == arrival.clump
  } else {
    latest is none
  }

  if not @floor.has(number) { return none }
  piece = try @floor[number].clump.pick()
  @floor[@next_number] = Fluff { clump: piece }
  @next_number += 1
  @next_number - 1
}

// Moves a clump to the shelf, whole, if it has earned a ribbon.
pub fn Ledger.shelve(edit self, number: Number) -> Bool {
  claim @kinds == old @kinds
  claim result == ((old @floor).get(number) is some(fluff) and award(fluff.clump) is not none)
  claim if result {
    @shelf.map(specimen => specimen.clump)
      == (old @shelf).map(specimen => specimen.clump) + [(old @floor)[number].clump]
  } else {
    identical(self, old self)
  }

  if not @floor.has(number) { return false }
  ribbon = award(@floor[number].clump) else return false
  leaving = @floor.swap_remove(number) else panic("it was just found")
  @ground_charge += leaving.charge
  @shelf.push(Specimen { clump: leaving.clump, ribbon })
  true
}

pub fn Ledger.fibers_on_floor(self) -> Int {
  var total = 0
  for _, fluff in @floor { total += fluff.clump.size() }
  total
}

// ## Charge

pub fn Ledger.charge(self, holder: Holder) -> Int {
  match holder {
    :hand => @hand_charge
    :ferret => @ferret_charge
    :ground => @ground_charge
    :sock(dye) => @sock(dye).charge
    :fluff(number) => @floor.get(number)?.charge else 0
  }
}

fn Ledger.has(self, holder: Holder) -> Bool {
  if holder is :fluff(number) { @floor.has(number) } else { true }
}

// Rubbing gives a sock a charge of its own polarity, and the rubber just as much of the opposite.
pub fn Ledger.rub(edit self, dye: Dye, rubber: Holder, amount: Size) {
  proved require rubber is :hand | :ferret
  claim @kinds == old @kinds
  claim @charge(:sock(dye)) == (old self).charge(:sock(dye)) + dye.polarity * amount
  claim @charge(rubber) == (old self).charge(rubber) - dye.polarity * amount
  claim every other: Holder {
    other == rubber or other == :sock(dye) or @charge(other) == (old self).charge(other)
  }

  @conduct(rubber, :sock(dye), dye.polarity * amount)
}

// Moves some charge from one holder to another.
pub fn Ledger.conduct(edit self, from: Holder, to: Holder, amount: Int) {
  require @has(from) and @has(to)
  claim @kinds == old @kinds
  claim every holder: Holder {
    @charge(holder) - (old self).charge(holder)
      == (if holder == to { amount } else { 0 }) - (if holder == from { amount } else { 0 })
  }

  for (holder, change) in [(from, -amount), (to, amount)] {
    match holder {
      :hand => @hand_charge += change
      :ferret => @ferret_charge += change
      :ground => @ground_charge += change
      :sock(dye) => @socks[Int(dye)].charge += change
      :fluff(number) => @floor[number].charge += change
    }
  }
}
