import ../rules/fiber
import ../rules/helpers as clumps
import ../rules/snag { Spot }
import ./helpers { Joins, deepest, grown, largest, prize, specimen_of }

test "any history is made again just as it was" (joins: Joins) {
  clump = grown(joins)
  expect History.of(clump).replay() == clump and could_have_grown(clump)
}

test "so is whatever a pluck leaves of it" (joins: Joins) {
  clump = grown(joins)
  for position in 0..clump.arrivals.size {
    rest = clump.plucking(position).rest
    expect History.of(rest).replay() == rest and could_have_grown(rest)
  }
}

test "a prize is read back just as it was written, even the largest and the deepest" {
  for specimen in [prize(7), specimen_of(largest()), specimen_of(deepest())] {
    expect read_back(write(specimen)) == specimen
  }
}

test "text that isn't a whole record can't be read" {
  text = write(prize(0))
  for damaged in [
    "",
    "null",
    "\{}",
    "[]",
    text.first_bytes(text.size / 2),
    text.replace("lint", "glue"),
  ] {
    expect read_back(damaged) is none
  }
}

// Each is a change by hand to one join, or to the ribbon.
type Damage =
  | lint_for_a_hook
  | hook_out_of_reach
  | hook_from_elsewhere
  | caught_from_elsewhere
  | another_kind
  | joined_twice
  | dropped
  | better_ribbon

test "a record that breaks a rule of histories, snags or ribbons gives no specimen" (at: u8) {
  for damage in Damage.all {
    var record = Record.of(prize(0))
    k = 50 + Int(at) % (record.history.joins.size - 50)
    edit join = record.history.joins[k]
    match damage {
      :lint_for_a_hook => (join.snag.hook, join.snag.caught) = (join.snag.caught, join.snag.hook)
      :hook_out_of_reach => join.snag.hook_at = Spot { x: i32.min_value(), y: i32.max_value() }
      :hook_from_elsewhere => join.snag.hook.id += 9999
      :caught_from_elsewhere => join.snag.caught = record.history.seed
      :another_kind => join.guest.seed.kind = :crumb
      :joined_twice => record.history.joins.push(copy join)
      :dropped => _ = record.history.joins.remove(k)
      :better_ribbon => record.ribbon = :second
    }

    expect record.specimen() is none
  }
}

// The history with one more join, by which a hair takes it in or it takes in a hair.
fn with_a_hair(take history: History, is_hair_the_host: Bool) -> History {
  hair = Fiber { id: 9999, kind: :hair }
  snag = clumps.snag_between(hair, history.seed)
  if is_hair_the_host {
    return History { seed: hair, joins: [Join { guest: history, snag }] }
  }

  history.joins.push(Join { guest: History { seed: hair, joins: [] }, snag })
  history
}

test "nor does one with a lesser ribbon, a guest larger than its host, or more than a floor's fibers" {
  (small, large) = (History.of(prize(0).clump), History.of(largest()))
  expect Record { ribbon: :third, history: with_a_hair(small, false) }.specimen() is not none
  expect Record { ribbon: :third, history: with_a_hair(small, true) }.specimen() is none
  expect Record { ribbon: :second, history: large }.specimen() is none
  expect Record { ribbon: :first, history: with_a_hair(large, false) }.specimen() is none
}

test "a history that's nested any number of times gives no specimen, and no panic" {
  hair = `{"id":0,"kind":"hair"}`
  spots = `"hook_at":{"x":0,"y":0},"caught_at":{"x":0,"y":0}`
  snag = "\{\"hook\":{hair},\"caught\":{hair},{spots},\"second\":0}"
  for depth in [10, 40, 160, 3000] {
    before = "\{\"seed\":{hair},\"joins\":[\{\"snag\":{snag},\"guest\":".repeat(depth)
    history = "{before}\{\"seed\":{hair},\"joins\":[]}{"}]}".repeat(depth)}"
    text = "\{\"ribbon\":\"third\",\"history\":{history}}"
    expect read_back(text) is none and (depth > 10 or json.try_decode<Record>(text) is not none)
  }
}

test "a prize with only a rosette comes back, but not with a ribbon, nor once it deserves nothing" {
  airy = clumps.made_of(clumps.featherweight)
  expect read_back(write(specimen_of(airy))) == specimen_of(airy)
  expect Record { ribbon: :third, history: History.of(airy) }.specimen() is none
  expect Record { ribbon: none, history: with_a_hair(History.of(airy), false) }.specimen() is none
}

// A record as it was written before there were rosettes, of 25 red wool, 25 blue wool and 250 lint.
fn old_record(ribbon: Str) -> Text {
  seed = `{"id":0,"kind":"red_wool"}`
  joins = List.filled_by(299, k => {
    kind = if k < 24 { "red_wool" } else if k < 49 { "blue_wool" } else { "lint" }
    (fiber, spot) = ("\{\"id\":{k + 1},\"kind\":\"{kind}\"}", `{"x":0,"y":0}`)
    snag = "\"hook\":{seed},\"hook_at\":{spot},\"caught\":{fiber},\"caught_at\":{spot}"
    "\{\"guest\":\{\"seed\":{fiber},\"joins\":[]},\"snag\":\{{snag},\"second\":1}}"
  })

  "\{\"ribbon\":{ribbon},\"history\":\{\"seed\":{seed},\"joins\":[{joins.join(",")}]}}"
}

test "an old prize gains its rosette, which doesn't make up for a wrong or a missing ribbon" {
  expect read_back(old_record(`"third"`))?.awards.in_words() == "Third prize and Featherweight"
  for wrong in [`"second"`, `"fourth"`, "null"] { expect read_back(old_record(wrong)) is none }
}
