import test_tabs { css }
import ./hands { open_cleared, painted, point, stroke }
import ./reading { cells_drawn }

with test_tabs

test "a quick stroke paints every square on its way, and the eraser takes one out" {
  tab = open_cleared()
  stroke(tab, [(3, 5), (6, 5)])
  expect painted(tab) == [(3, 5), (4, 5), (5, 5), (6, 5)]
  tab.click("Erase")
  stroke(tab, [(4, 5)])
  expect painted(tab) == [(3, 5), (5, 5), (6, 5)]
}

test "a stroke that runs off the board stops at the frame, and ends when it's let go" {
  tab = open_cleared()
  stroke(tab, [(17, 2), (25, 2)])
  point(tab, (9, 9))
  expect painted(tab) == [(17, 2), (18, 2)]
}

test "each stroke is one step to undo, and one that changes nothing is none" {
  tab = open_cleared()
  stroke(tab, [(3, 5), (4, 5)])
  stroke(tab, [(8, 8), (8, 9)])
  stroke(tab, [(8, 8)])
  tab.click("Undo")
  expect painted(tab) == [(3, 5), (4, 5)]
  tab.click("Redo")
  expect painted(tab).size == 4 and tab.is_disabled("Redo")
}

test "a touch that's interrupted leaves no mark, and nor does a second finger" {
  tab = open_cleared()
  tab.finger_down(css("#board"), 3.5, 3.5)
  tab.cancel_touch()
  expect painted(tab) == []
  tab.finger_down(css("#board"), 5.5, 5.5)
  tab.finger_down(css("#board"), 12.5, 12.5, finger: 2)
  tab.finger_move(css("#board"), 14.5, 12.5, finger: 2)
  tab.finger_up(finger: 2)
  tab.finger_move(css("#board"), 6.5, 5.5)
  tab.finger_up()
  expect painted(tab) == [(5, 5), (6, 5)]
}

test "a door is dragged round the frame without painting" {
  tab = open_cleared()
  stroke(tab, [(0, 4), (5, 3), (9, 1)])
  expect tab.attribute(css(".door.entrance"), "transform") == "translate(9.5 0.5) rotate(180)"
  expect painted(tab) == []
}

test "the exit tool moves the exit, but not onto the entrance" {
  tab = open_cleared()
  tab.click("Exit")
  stroke(tab, [(0, 6), (0, 4)])
  expect tab.attribute(css(".door.exit"), "transform") == "translate(0.5 5.5) rotate(270)"
}

test "the mirror and the harder brush show on the board" {
  tab = open_cleared()
  tab.click("Mirror")
  stroke(tab, [(3, 5)])
  expect painted(tab) == [(3, 5), (16, 5)]
  tab.click("Mirror")
  tab.click("Harder")
  stroke(tab, [(19, 19)])
  expect cells_drawn(tab, "#board .hard") == [(18, 18), (19, 18), (18, 19), (19, 19)]
}

test "a stroke that's cut short by leaving the screen doesn't block the next one" {
  tab = open_cleared()
  tab.finger_down(css("#board"), 3.5, 3.5)
  tab.press_in("Draw", "right")
  tab.finger_up()
  expect tab.is_visible(css("#game"))
  tab.click("Draw")
  stroke(tab, [(7, 7)])
  expect painted(tab) == [(3, 3), (7, 7)]
}

test "a stroke that's cut short by the help doesn't go on once that has closed" {
  tab = open_cleared()
  point(tab, (3, 3))
  tab.pointer_down()
  tab.press("?")
  tab.pointer_up()
  tab.press("escape")
  point(tab, (7, 7))
  expect painted(tab) == [(3, 3)]
}

// Undo is left out, since it's meant to take the stroke back.
test "whatever else is pressed during a stroke, it's still there or one Undo away" {
  tab = open_cleared()
  tab.focus(css("#board"))
  tab.finger_down(css("#board"), 3.5, 3.5)
  tab.finger_move(css("#board"), 5.5, 3.5)
  (control, key) = each(
    (css("#board"), "s"),
    (css("#board"), "2"),
    (css("#board"), "m"),
    (css("#board"), "?"),
    (css("#board"), "space"),
    (css("#board"), "shift+down"),
    (css("#board"), "ctrl+shift+z"),
    ("Fine", "enter"),
    ("Clear", "enter"),
    ("Fish", "enter"),
    ("Draw", "right"),
  )
  tab.press_in(control, key)
  tab.finger_up()
  tab.press("escape")
  tab.click("Draw")
  line = [(3, 3), (4, 3), (5, 3)]
  if painted(tab) != line { tab.click("Undo") }
  expect painted(tab) == line
}

test "the right button doesn't paint" {
  tab = open_cleared()
  tab.right_click(css("#board"))
  expect painted(tab) == []
}

test "the dots run from the door to the paint, at each detail" {
  tab = open_cleared()
  tab.click(each("Roomy", "Fine"))
  stroke(tab, [(9, 9)])
  dots = tab.bounding_box(css("#board .approaches"))
  for door in tab.bounding_boxes(css(".door")) { expect dots.overlaps(door) }
}
