import test_tabs { css, open_tab, role }
import ./hands { open_cleared, painted, point }

with test_tabs

test "a picture can be drawn, and a door placed, with the keyboard alone" {
  tab = open_cleared()
  tab.focus(css("#board"))
  for key in ["shift+right", "shift+right", "down", "down", "space", "2", "up", "up", "enter"] {
    tab.press(key)
  }

  expect painted(tab) == [(9, 9), (10, 9), (11, 11)]
  expect tab.has_text(css(".drawing-card"), "Column 11, row 9, blank")
  for key in ["7", "up", "up", "space"] { tab.press(key) }
  expect tab.attribute(css(".door.exit"), "transform") == "translate(11.5 0.5) rotate(0)"
}

test "Undo in the middle of a stroke takes back just that stroke" {
  tab = open_cleared()
  point(tab, (4, 4))
  tab.pointer_down()
  tab.press("ctrl+z")
  point(tab, (6, 4))
  tab.pointer_up()
  expect painted(tab) == []
  tab.press("ctrl+z")
  expect painted(tab) != []
  tab.press("ctrl+shift+z")
  expect painted(tab) == []
}

test "Shuffle in the middle of a stroke keeps what has been drawn" {
  tab = open_cleared()
  point(tab, (4, 4))
  tab.pointer_down()
  point(tab, (6, 4))
  tab.press("s")
  tab.pointer_up()
  expect painted(tab) == [(4, 4), (5, 4), (6, 4)]
}

test "the drawing shortcuts do nothing on the other screens" {
  tab = open_tab("/")
  tab.click("Rocket")
  rocket = painted(tab)
  tab.click("Solve")
  tab.press("ctrl+z")
  tab.click("Draw")
  expect painted(tab) == rocket
}

test "help opens and closes" {
  tab = open_tab("/")
  tab.press("?")
  expect tab.has_text(role(:dialog), "Mirror")
  tab.click("Got it")
  expect tab.count(role(:dialog)) == 0
}

// Alt or Command with the left arrow is the browser's Back.
test "an arrow key that's meant for the browser moves neither the cursor nor the pencil" {
  tab = open_tab("/")
  for (screen, drawing) in [("Draw", "#board"), ("Solve", "#game")] {
    tab.click(screen)
    marks = css("#board .cursor, #game .tip")
    for modifier in ["alt+", "ctrl+", "meta+", ""] {
      before = (tab.attribute(marks, "x"), tab.attribute(marks, "d"))
      tab.press_in(css(drawing), "{modifier}right")
      has_moved = (tab.attribute(marks, "x"), tab.attribute(marks, "d")) != before
      expect has_moved == modifier.is_empty()
    }
  }
}
