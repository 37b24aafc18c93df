import test_tabs { BrowserTab, open_tab, wait }
import ./hands { click_each, keep_pictures, painted, stroke }

with test_tabs

// Leaves the pointer on an Open that has a blank square of the fish under it.
fn point_at_open() -> BrowserTab {
  tab = open_tab("/")
  tab.resize(1280, 900)
  keep_pictures(tab, ["Cat", "Fish"])
  tab.click("Shelf")
  tab.hover("Open Maze 2")
  tab
}

fn press(tab: BrowserTab) {
  tab.pointer_down()
  tab.pointer_up()
}

test "a press half a second after Open doesn't draw, but one a second after does" {
  tab = point_at_open()
  press(tab)
  for count in [108, 109] {
    wait(500ms)
    press(tab)
    expect painted(tab).size == count
  }
}

test "a stroke elsewhere on the board draws at once" {
  tab = point_at_open()
  press(tab)
  stroke(tab, [(1, 18), (2, 18)])
  expect painted(tab).size == 110
}

test "after Open by keyboard, a press draws at once" {
  tab = point_at_open()
  tab.press_in("Open Maze 2", "enter")
  press(tab)
  expect painted(tab).size == 109
}

test "a double click on Draw itself is still two presses" {
  tab = open_tab("/")
  cat = painted(tab)
  click_each(tab, ["Fish", "Rocket"])
  tab.double_click("Undo")
  expect painted(tab) == cat
}
