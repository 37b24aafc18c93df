import test_tabs { BrowserTab, css, open_tab }
import ./hands { click_each, open_cleared, painted, point, press_keep, stroke }
import ./reading { Spot, cells_drawn, maze_drawn }

with test_tabs

// The paint of each earlier picture, in order. It ends on Draw.
fn listed(tab: BrowserTab) -> List<List<Spot>> {
  tab.click("Shelf")
  paints = List.filled_by(
    tab.count(css("#earlier li")),
    i => cells_drawn(tab, "#earlier li:nth-child({i + 1}) .paint"),
  )
  tab.click("Draw")
  paints
}

// Paints a square of the second row, and clears it away.
fn dab_and_clear(tab: BrowserTab, x: Int) {
  stroke(tab, [(x, 2)])
  tab.click("Clear")
}

fn dabs(columns: [Int]) -> List<List<Spot>> { columns.map(x => List.filled(1, (x, 2))) }

test "the last five pictures of her own are listed, newest first, and outlast a reload" {
  tab = open_tab("/")
  stroke(tab, [(17, 2)])
  (changed_cat, walls) = (painted(tab), maze_drawn(tab, "#preview"))
  click_each(tab, ["Fish", "Rocket"])
  tab.reload()
  expect listed(tab) == [changed_cat]
  click_each(tab, ["Shelf", "Open earlier picture 1"])
  expect painted(tab) == changed_cat and maze_drawn(tab, "#preview") == walls
  expect listed(tab) == [changed_cat]
  tab.click("Clear")
  for x in 1..=6 { dab_and_clear(tab, x) }
  expect listed(tab) == dabs([6, 5, 4, 3, 2])
}

test "one that's already listed moves to the front, and Open lists the one that it replaces" {
  (tab, other) = (open_cleared(), open_tab("/"))
  other.click("Shelf")
  for x in [1, 2, 3, 4, 5, 2] { dab_and_clear(tab, x) }
  expect listed(tab) == dabs([2, 5, 4, 3, 1])
  stroke(tab, [(6, 2)])
  click_each(tab, ["Shelf", "Open earlier picture 3"])
  expect painted(tab) == [(4, 2)] and listed(other) == dabs([6, 2, 5, 4, 3])
  tab.click("Undo")
  expect painted(tab) == [(6, 2)]
}

test "opening the design that's on the board replaces nothing" {
  tab = open_cleared()
  for x in [1, 2] { dab_and_clear(tab, x) }
  for _ in 0..2 { click_each(tab, ["Shelf", "Open earlier picture 2"]) }

  expect listed(tab) == dabs([2, 1])
}

test "a ready-made picture is only listed if its paint or its brushing was changed" {
  tab = open_tab("/")
  cat = painted(tab)
  tool = each("Entrance", "Harder")
  click_each(tab, ["Fine", "Shuffle", tool])
  stroke(tab, [(1, 9)])
  tab.click("Fish")
  expect listed(tab) == if tool == "Harder" { [cat] } else { [] }
}

test "a design that's on the shelf isn't listed, but another shuffle of it is" {
  tab = open_cleared()
  stroke(tab, [(1, 2)])
  _ = press_keep(tab)
  tab.click("Clear")
  expect listed(tab) == []
  click_each(tab, ["Undo", "Shuffle", "Shelf", "Open Maze 1"])
  expect listed(tab) == dabs([1])
}

test "one that's listed stays when it's kept, and still moves to the front" {
  tab = open_cleared()
  for x in [1, 2] { dab_and_clear(tab, x) }
  stroke(tab, [(1, 2)])
  _ = press_keep(tab)
  expect listed(tab) == dabs([2, 1])
  tab.click("Clear")
  expect listed(tab) == dabs([1, 2])
}

test "a stroke that's still being drawn is part of the picture that's listed" {
  tab = open_cleared()
  point(tab, (1, 2))
  tab.pointer_down()
  tab.press_in("Fish", "enter")
  tab.pointer_up()
  expect listed(tab) == dabs([1])
}

test "one that can't be read is reported, and is never dropped or written over" {
  tab = open_cleared()
  tab.store(:unsent, "earlier/1", "nonsense", is_heard: each(true, false))
  for x in 1..=6 { dab_and_clear(tab, x) }
  expect listed(tab) == dabs([6, 5, 4, 3, 2]) and tab.stored(:unsent, "earlier/1") == "nonsense"
  tab.click("Shelf")
  expect tab.has_text(css("#earlier [role=alert]"), "1 earlier picture can’t be read")
}

test "if the browser won't store one, she's told, and none is dropped" {
  tab = open_cleared()
  for x in 1..=5 { dab_and_clear(tab, x) }
  tab.set_storage_full(true)
  dab_and_clear(tab, 6)
  expect tab.has_text(css(".toast"), "Undo brings it back.")
  tab.set_storage_full(false)
  tab.reload()
  expect listed(tab) == dabs([5, 4, 3, 2, 1])
}
