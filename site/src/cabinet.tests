import shading { vec2 }
import test_tabs { BrowserTab, css, wait }
import ./helpers {
  brightness, color_at, look, open_world, read_and_close, reload, stock, win_a_prize,
}
import ./history/helpers as histories
import ./history/names { name_of }
import ./parts

with test_tabs

fn saved(seed_id: Size) -> Text { record.write(histories.prize(seed_id)) }

fn read_shelf(tab: BrowserTab) -> List<Text> {
  var found = List<Text>()
  for k in 1..=tab.count(parts.prize_buttons) {
    tab.click(parts.prize_button(k))
    wait(200ms)
    found.push(read_and_close(tab))
  }

  found
}

test "a prize outlasts a reload while it's still on show, and the next one follows it" {
  set_time_limit(900s)
  tab = open_world()
  win_a_prize(tab)
  [first] = tab.texts(parts.panel) else panic("it's on show")
  expect first.contains("Third prize") and first.contains(" at 0:")
  reload(tab, 1)
  expect tab.has_text(parts.score, "0 of 2 colors")
  expect read_shelf(tab) == [first]

  win_a_prize(tab)
  second = read_and_close(tab)
  expect second != first and read_shelf(tab) == [first, second]
  reload(tab, 2)
  expect read_shelf(tab) == [first, second]
}

test "prizes won in two open tabs are both kept, in the order that they were won" {
  set_time_limit(900s)
  (one, other) = (open_world(), open_world())
  one.hide()
  win_a_prize(other)
  first = read_and_close(other)

  other.hide()
  one.show()
  wait(500ms)
  win_a_prize(one)
  second = read_and_close(one)
  expect second != first

  other.show()
  for tab in [one, other] {
    reload(tab, 2)
    expect read_shelf(tab) == [first, second]
  }
}

test "two saved prizes that are alike in every way are both on the shelf" {
  set_time_limit(300s)
  tab = open_world()
  stock(tab, [saved(5), saved(5)])
  reload(tab, 2)
  [first, second] = read_shelf(tab) else panic("there are two")
  expect first == second and tab.count(parts.warning) == 0
  expect first.starts_with(
    "{name_of(histories.prize(5).clump)} Third prize Featherweight 300 fibers, 352 mg"
  )
  expect first.contains("red wool snagged by hair at 0:01")
}

test "a prize that can't be saved says so, and stays on the shelf until a reload" {
  set_time_limit(900s)
  tab = open_world()
  stock(tab, [saved(5)])
  reload(tab, 1)
  tab.set_storage_full(true)
  win_a_prize(tab)
  wait(1s)
  second = read_and_close(tab)
  expect second.contains("This prize couldn't be saved")

  [first, again] = read_shelf(tab) else panic("there are two")
  expect not first.contains("couldn't be saved")

  // The first time, the tree drew a few more rows before the warning took some of its room.
  expect second.starts_with(again.replace("Back under the sofa", ""))
  expect again.contains("This prize couldn't be saved") and again.contains("began it")
  reload(tab, 1)
  expect read_shelf(tab) == [first]
}

test "a prize with lint for a hook is counted and not shown, and the others are kept" {
  set_time_limit(900s)
  tab = open_world()
  (join, changed) = (
    `"hook":{"id":1,"kind":"hair"},"hook_at":{"x":99,"y":-2},"caught":{"id":100,"kind":"lint"}`,
    `"hook":{"id":100,"kind":"lint"},"hook_at":{"x":99,"y":-2},"caught":{"id":1,"kind":"hair"}`,
  )
  stock(tab, [saved(0), saved(1).replace(join, changed), saved(2)])
  reload(tab, 2)
  expect tab.texts(parts.warning) == ["1 prize couldn't be read. ×"]
  kept = read_shelf(tab)
  expect kept[0].starts_with("Sir Fluffington") and kept[1].starts_with("Old Lintworth")

  tab.click(css(".toast button"))
  win_a_prize(tab)
  won = read_and_close(tab)
  reload(tab, 3)
  expect read_shelf(tab) == kept + [won]
  expect tab.texts(parts.warning) == ["1 prize couldn't be read. ×"]
}

test "whatever else is stored, the world runs, and a sound prize with the largest ids is drawn" {
  set_time_limit(300s)
  tab = open_world()
  nested = `{"seed":{"id":0,"kind":"hair"},"joins":[{"guest":`.repeat(5000)
  stock(tab, [
    "",
    `{"ribbon":"third","history":` + nested,
    saved(0).replace("third", "first"),
    saved((1 << 56) - 300),
  ])
  tab.store_file("prizes/{Int.max_value()}", [0xff, 0xfe])
  reload(tab, 1)
  expect tab.texts(parts.warning) == ["4 prizes couldn't be read. ×"]
  expect tab.is_visible(parts.score)

  tab.click(parts.prize_buttons)
  wait(1500ms)
  look(tab)
  expect brightness(color_at(tab, vec2(504, 560))) > 80
}
