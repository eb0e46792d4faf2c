import test_tabs { BrowserTab, becomes_true, css, role, wait }
import ./helpers { open_world, win_a_prize }
import ./history/helpers as histories
import ./history/names { name_of }

with test_tabs

// Stores these as if they had been won in the year 2286, and the clock had since been set back.
fn stock(tab: BrowserTab, texts: [Text]) {
  for k, text in texts {
    tab.store_file("prizes/{(10_000_000_000_000 + k).zero_pad(17)}-old", text.bytes)
  }
}

fn saved(seed_id: Size) -> Text { record.write(histories.prize(seed_id)) }

fn reload(tab: BrowserTab, prizes: Int) {
  tab.reload()
  expect becomes_true(5s, () => tab.count(css("nav button")) == prizes)
  wait(200ms)
  expect tab.count(css("nav button")) == prizes and tab.count(role(:dialog)) == 0
}

// All that the exhibit says: its name, ribbon, figures, contents and rows.
fn read_and_close(tab: BrowserTab) -> Text {
  [words] = tab.texts(css(".exhibit aside")) else panic("something is on show")
  tab.click("Back under the sofa")
  wait(200ms)
  words
}

fn read_shelf(tab: BrowserTab) -> List<Text> {
  var found = List<Text>()
  for k in 1..=tab.count(css("nav button")) {
    tab.click(css("nav button:nth-of-type({k})"))
    wait(200ms)
    found.push(read_and_close(tab))
  }

  found
}

test "a prize outlasts a reload while it's still on show, and the next one follows it" {
  set_time_limit(900s)
  tab = open_world()
  win_a_prize(tab)
  [first] = tab.texts(css(".exhibit aside")) else panic("it's on show")
  expect first.contains("Third prize") and first.contains(" at 0:")
  reload(tab, 1)
  expect tab.has_text(css(".score"), "0 of 2 colors")
  expect read_shelf(tab) == [first]

  win_a_prize(tab)
  second = read_and_close(tab)
  expect second != first and read_shelf(tab) == [first, second]
  reload(tab, 2)
  expect read_shelf(tab) == [first, second]
}

test "prizes won in two open tabs are both kept, in the order that they were won" {
  set_time_limit(900s)
  (one, other) = (open_world(), open_world())
  one.hide()
  win_a_prize(other)
  first = read_and_close(other)

  other.hide()
  one.show()
  wait(500ms)
  win_a_prize(one)
  second = read_and_close(one)
  expect second != first

  other.show()
  for tab in [one, other] {
    reload(tab, 2)
    expect read_shelf(tab) == [first, second]
  }
}

test "two saved prizes that are alike in every way are both on the shelf" {
  set_time_limit(300s)
  tab = open_world()
  stock(tab, [saved(5), saved(5)])
  reload(tab, 2)
  [first, second] = read_shelf(tab) else panic("there are two")
  expect first == second
  expect first.starts_with("{name_of(histories.prize(5).clump)} Third prize 300 fibers, 352 mg")
  expect first.contains("red wool snagged by hair at 0:01")
}
