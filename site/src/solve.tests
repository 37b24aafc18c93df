import test_tabs { BrowserTab, css, open_tab, wait }
import ./hands { click_each, keep_pictures, open_cleared, stroke }
import ./reading { Spot, cells_drawn, maze_drawn, trail }
import ./rules/code
import ./rules/pictures { Picture }

with test_tabs

fn point(tab: BrowserTab, cell: Spot) {
  tab.point_at(css("#game"), F64(cell.0) + 0.5, F64(cell.1) + 0.5)
}

fn key_toward(from: Spot, to: Spot) -> Str {
  if to.0 != from.0 {
    return if to.0 > from.0 { "right" } else { "left" }
  }

  if to.1 > from.1 { "down" } else { "up" }
}

// Opens a short maze to solve, whose picture has 16 cells. Returns its route too.
fn open_small() -> (BrowserTab, List<Spot>) {
  tab = open_cleared()
  stroke(tab, [(19, 17), (19, 1), (0, 1), (0, 7)])
  stroke(tab, [(2, 4), (2, 7)])
  tab.click("Solve")
  wait(100ms)
  (tab, maze_drawn(tab, "#game").solve(trail(tab)[0]))
}

test "dragging along the route uncovers the picture, and then the maze is solved" {
  (tab, route) = open_small()
  point(tab, route[0])
  tab.pointer_down()
  for i, cell in route {
    point(tab, cell)
    found = route[..i + 1].count(((x, y)) => x / 2 == 2 and 4 <= y / 2 <= 7)
    expect trail(tab) == route[..i + 1]
    expect tab.texts(css(".found")) == ["{100 * found / 16}% of the picture found"]
  }

  // Wandering on past the exit doesn't undo the win.
  point(tab, route[route.size - 3])
  tab.pointer_up()
  expect tab.is_visible("You found it!") and tab.is_disabled("Hint")
  expect cells_drawn(tab, "#game .picture").size == 16
  tab.click("Start over")
  expect trail(tab) == route[..1] and not tab.is_visible("You found it!")
}

test "going back rubs the trail out, and nothing is drawn once the pencil is let go" {
  (tab, route) = open_small()
  point(tab, route[0])
  tab.pointer_down()
  for i in [3, 6, 2] { point(tab, route[i]) }
  tab.pointer_up()
  point(tab, route[4])
  expect trail(tab) == route[..3]
}

test "the arrow keys solve it too" {
  (tab, route) = open_small()
  for _ in route {
    done = trail(tab).size
    if done < route.size { tab.press(key_toward(route[done - 1], route[done])) }
  }

  expect trail(tab) == route and tab.is_visible("You found it!")
}

test "the arrow keys move the tip while Hint or a zoom button has the focus" {
  tab = open_tab("/")
  click_each(tab, ["Solve", "Hint"])
  expect trail(tab).size == 13
  tab.press_in("Hint", "down")
  expect trail(tab).size == 12 and tab.is_focused("Hint")
  tab.press("up")
  expect trail(tab).size == 15
  click_each(tab, ["Start over", "Zoom in"])
  tab.press_in("Zoom in", "right")
  expect trail(tab).size == 2
}

test "when it's zoomed in, the arrow keys move the tip, unless the frame round the maze has the focus" {
  tab = open_tab("/")
  click_each(tab, ["Solve", "Zoom in"])
  tab.press_in(css("#game"), "right")
  expect trail(tab).size == 2

  maze = tab.bounding_box(css("#game"))
  tab.press_in(css(".zoomable-frame"), "right")
  wait(1s)
  expect trail(tab).size == 2 and tab.bounding_box(css("#game")).x < maze.x
}

test "the pencil follows the pointer when the maze is zoomed in" {
  tab = open_tab("/")
  answer = cells_drawn(tab, "#preview .trail")
  tab.click("Solve")
  for _ in 0..12 { tab.click("Hint") }
  tab.click("Zoom in")
  point(tab, answer[144])
  tab.pointer_down()
  point(tab, answer[147])
  tab.pointer_up()
  expect trail(tab) == answer[..148]
}

test "when it's zoomed in, a hint brings the tip into view" {
  tab = open_tab("/")
  click_each(tab, ["Solve", "Zoom in", "Zoom in"])
  frame = tab.bounding_box(css(".drawing-card"))
  expect not frame.overlaps(tab.bounding_box(css("#game .trail")))
  tab.click("Hint")
  expect frame.overlaps(tab.bounding_box(css("#game .trail")))
}

test "when it's zoomed right in, a drag from the side of the view pans" {
  tab = open_tab("/")
  click_each(tab, ["Solve", "Zoom in", "Zoom in", "Zoom in", "Hint"])
  (before, maze) = (trail(tab), tab.bounding_box(css("#game")))
  halfway_down = tab.bounding_box(css(".drawing-card")).height / 2.0
  tab.point_at(css(".drawing-card"), 20.0, halfway_down)
  tab.pointer_down()
  tab.point_at(css(".drawing-card"), 80.0, halfway_down)
  tab.pointer_up()
  expect tab.bounding_box(css("#game")) != maze
  expect trail(tab) == before
}

test "at any zoom, a drag from beside the tip traces, and one from well away from it doesn't" {
  set_time_limit(120s)
  tab = open_tab("/")
  tab.click(each("Roomy", "Fine"))
  answer = cells_drawn(tab, "#preview .trail")
  tab.click("Solve")
  for zoom in 0..4 {
    if zoom > 0 { tab.click("Zoom in") }
    tab.click("Hint")
    done = trail(tab).size
    point(tab, answer[done])
    tab.pointer_down()
    point(tab, answer[done + 1])
    tab.pointer_up()
    expect trail(tab) == answer[..done + 2]

    // This starts a third of the view from the tip, and ends on the trail.
    tab.click("Hint")
    (before, frame) = (trail(tab), tab.bounding_box(css(".drawing-card")))
    tip = tab.bounding_box(css("#game .tip"))
    (x, y) = (tip.x + tip.width / 2.0 - frame.x, tip.y + tip.height / 2.0 - frame.y)
    tab.point_at(css(".drawing-card"), x + frame.width / 3.0, y)
    tab.pointer_down()
    point(tab, before[before.size - 3])
    tab.pointer_up()
    expect trail(tab) == before
  }
}

test "a hint doesn't move a maze that isn't zoomed in, and solving it zooms back out" {
  (tab, _) = open_small()
  whole = tab.bounding_box(css("#game"))
  tab.click("Hint")
  expect tab.bounding_box(css("#game")) == whole
  tab.click("Zoom in")
  expect tab.bounding_box(css("#game")) != whole
  while tab.is_enabled("Hint") { tab.click("Hint") }
  expect tab.bounding_box(css("#game")) == whole
}

test "starting over while zoomed in brings the tip back into view" {
  tab = open_tab("/")
  tab.click("Solve")
  (frame, whole) = (tab.bounding_box(css(".drawing-card")), tab.bounding_box(css("#game")))
  for _ in 0..3 { tab.click("Zoom in") }
  for _ in 0..30 { tab.click("Hint") }
  tab.click("Start over")
  expect trail(tab).size == 1 and tab.is_focused(css("#game"))
  tip = tab.bounding_box(css("#game .tip"))
  expect frame.x < tip.x < frame.x + frame.width and frame.y < tip.y < frame.y + frame.height
  expect tab.bounding_box(css("#game")) == whole
}

test "a new maze from another tab is shown whole, though the last one was zoomed in" {
  (tab, other) = (open_tab("/"), open_tab("/"))
  tab.click("Solve")
  whole = tab.bounding_box(css("#game"))
  click_each(tab, ["Zoom in", "Zoom in", "Hint"])
  other.click("Rocket")
  expect trail(tab).size == 1
  expect tab.bounding_box(css("#game")) == whole
}

test "a finger traces it on a phone" {
  tab = open_tab("/")
  tab.resize(390, 800)
  answer = cells_drawn(tab, "#preview .trail")
  tab.click("Solve")
  tab.finger_down(css("#game"), F64(answer[0].0) + 0.5, F64(answer[0].1) + 0.5)
  for (x, y) in answer[1..10] { tab.finger_move(css("#game"), F64(x) + 0.5, F64(y) + 0.5) }
  tab.finger_up()
  expect trail(tab) == answer[..10]
}

test "a trail is kept across screens, until the maze changes" {
  tab = open_tab("/")
  click_each(tab, ["Solve", "Hint", "Draw", "Solve"])
  expect trail(tab).size == 13
  click_each(tab, ["Draw", "Shuffle", "Solve"])
  expect trail(tab).size == 1
}

test "with nothing painted, there's a way back to the board" {
  tab = open_cleared()
  tab.click("Solve")
  tab.click("Paint a picture")
  expect tab.is_visible(css("#board"))
}

test "a press far from the tip doesn't move it" {
  tab = open_tab("/")
  tab.click("Solve")
  point(tab, (30, 30))
  tab.pointer_down()
  point(tab, (32, 30))
  tab.pointer_up()
  expect trail(tab).size == 1
}

test "a friend's trail is still there after a reload" {
  tab = open_tab("/?maze={code.encode(Picture.cat.design())}")
  tab.click("Hint")
  tab.reload()
  expect trail(tab).size == 13
}

test "tracing goes on when nothing can be saved" {
  tab = open_tab("/")
  tab.set_storage_full(true)
  click_each(tab, ["Solve", "Hint", "Hint"])
  expect trail(tab).size == 25
}

test "a saved tip that isn't in the maze starts at the entrance" {
  tab = open_tab("/")
  name = "own {code.encode(Picture.cat.design())}"
  (cell, is_in_maze) = each((-1, false), (1599, true), (1600, false))
  tab.store(:session, "tips", "\{\"cells\":\{\"{name}\":{cell}}}")
  tab.reload()
  tab.click("Solve")
  expect (trail(tab).size > 1) == is_in_maze
}

// Whether a window of that height can be scrolled to show all of these at once.
fn fit_together(tab: BrowserTab, selector: Str, height: Int) -> Bool {
  boxes = tab.bounding_boxes(css(selector))
  top = boxes.map(box => box.y).min() else panic("nothing matched")
  boxes.all(box => box.y + box.height - top <= F64(height))
    and not tab.overflows_horizontally(css("html"))
}

test "on a phone held sideways, the board fits, and so does the maze with Hint and the zoom buttons" {
  set_time_limit(120s)
  (width, height) = each((844, 390), (667, 375), (853, 480))
  tab = open_tab("/")
  tab.resize(width, height)
  tab.click("Cat")
  expect fit_together(tab, "#board", height)
  tab.click("Solve")
  game = "#game, .zoomable-buttons, aside .row"
  wait(1s)
  expect tab.bounding_boxes(css(game)).all(box => 0.0 <= box.y <= F64(height) - box.height)
  expect fit_together(tab, game, height)
  for _ in 0..25 { tab.click("Hint") }
  expect fit_together(tab, game, height)
}

test "the maze is 358 pixels wide on an upright phone, and 464 in a wide, short window" {
  (width, height, maze_width) = each((390, 844, 358.0), (1280, 600, 464.0))
  tab = open_tab("/")
  tab.resize(width, height)
  tab.click("Solve")
  expect tab.bounding_box(css("#game")).width == maze_width
}

test "the board, the maze and a kept maze each have their width in four windows" {
  set_time_limit(120s)
  (width, height, board, own, kept) = each(
    (640, 360, 344.0, 304.0, 304.0),
    (844, 390, 374.0, 334.0, 334.0),
    (700, 800, 576.0, 560.0, 560.0),
    (1920, 1080, 736.0, 944.0, 900.0),
  )
  tab = open_tab("/")
  tab.resize(width, height)
  keep_pictures(tab, ["Cat"])
  expect tab.bounding_box(css("#board")).width == board
  tab.click("Solve")
  expect tab.bounding_box(css("#game")).width == own
  click_each(tab, ["Shelf", "Solve Maze 1"])
  expect tab.bounding_box(css("#game")).width == kept
}
