// Turns an exhibit into things to draw: the clump on its stand, and the tree that grows out of it.
import shading { Rgb, Vec2, black, mix, rgb, saturate, smoothstep, sqrt, vec2 }
import ../history/exhibit { Exhibit, Stand }
import ../history/tree { Span }
import ../motion/body { Body }
import ../motion/curl { Curl, quirk }
import ../motion/turn { Turn }
import ./boughs { Bough }
import ./fluff { Layers }
import ./puffs { Puff }
import ./strands { Strand }

const lamplight = rgb(1.35, 1.25, 1.1)
const downlight = vec2(0.35, 0.94)

// The tree's leaves are the `loose` strands.
pub fn layers(exhibit: Exhibit, stand: Stand) -> Layers {
  var found = Layers {}
  body = Body { ..exhibit.body, at: exhibit.body.at.mix(stand.ball, exhibit.lifted()) }
  found.add_ball(exhibit.clump, body, lamplight, downlight)

  // A prize specimen stays whole. Any other leaves only a ghost of the fibers that are picked off.
  ghost: F32 = if exhibit.origin.is_prize() { 1 } else { 0.3 }
  var gone: F32 = 0
  for k, leaf in exhibit.tree.leaves {
    flown = smoothstep(0, 1, exhibit.flown[leaf.piece])
    if flown == 0 { continue }
    add_leaf(edit found, exhibit, stand, k, flown)
    found.wound[k].color.a *= mix(1, ghost, flown)
    gone += flown / F32(exhibit.clump.size())
  }

  for edit puff in found.puffs { puff.opacity *= mix(1, ghost, gone) }
  for edit face in found.faces { face.opacity *= mix(1, ghost, gone) }
  found
}

// A fiber flies out of the ball and past its fork, and straightens out on the way.
fn add_leaf(edit found: Layers, exhibit: Exhibit, stand: Stand, k: Size, flown: F32) {
  (fiber, leaf, wound) = (exhibit.clump.fibers[k], exhibit.tree.leaves[k], found.wound[k])
  (fork, tip) =
    (stand.place_of(leaf.fork, exhibit.seconds), stand.place_of(leaf.at, exhibit.seconds))
  at = wound.middle.mix(fork, flown).mix(fork.mix(tip, flown), flown)

  outward = tip - stand.root
  lying =
    Curl.flat(fiber).turned(Turn.flat(outward.y.atan2(outward.x) + quirk(fiber, 2) * 1.6 - 0.8))
  light = lamplight * emphasis(exhibit, Span { start: k, size: 1 })
  resting = Strand(fiber, lying, at, light, 0.9, if fiber.kind == :hair { 0 } else { 7 })
  found.loose.push(Strand {
    ..resting,
    along: wound.along.mix(resting.along, flown),
    bend: wound.bend.mix(resting.bend, flown),
  })

  haze = strands.color_of(fiber.kind) * light * 2
  found.puffs.push(Puff {
    at,
    radius: 15,
    color: haze,
    opacity: 0.07 * flown,
    downlight: Vec2.zero(),
  })
}

// When something is chosen, it and the way to it stand out, and the rest of the tree is dimmed.
fn emphasis(exhibit: Exhibit, span: Span) -> F32 {
  chosen = exhibit.chosen else return 1
  if chosen.overlaps(span) { 1.9 } else { 0.3 }
}

// Each limb is yarn that's spun from all the fibers above it, and is as thick as they make it.
pub fn boughs_of(exhibit: Exhibit) -> List<Bough> {
  var running_totals: List<Rgb> = [black]
  for k, fiber in exhibit.clump.fibers {
    running_totals.push(running_totals[k] + strands.color_of(fiber.kind))
  }

  thickness = min(20 / sqrt(F32(exhibit.clump.size())), 1.1)
  exhibit.tree.limbs.sorted_by(limb => limb.span.size).map(limb => {
    (start, size) = (limb.span.start, limb.span.size)
    color = (running_totals[start + size] - running_totals[start]) / F32(size)
    standing_out = emphasis(exhibit, limb.span)
    opacity: F32 = if size == 1 and standing_out <= 1 { 0.35 } else { 1 }
    Bough {
      from: limb.from,
      to: limb.to,
      half_width: F32(size).pow(0.55) * thickness * 0.5
        + (if standing_out > 1 { 0.5 } else { 0.1 }),
      color: (color * (standing_out * 0.8)).with_alpha(opacity),
      grown: saturate((exhibit.flown[limb.piece] - limb.from.y) / (limb.to.y - limb.from.y)),
    }
  })
}
