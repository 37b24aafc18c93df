import ./pictures { Picture }
import ./puzzle { make }

expect spell(Stroke { is_across: true, line: 7, start: 2, end: 5 }) == "M2 7h3"
expect spell(Stroke { is_across: false, line: 7, start: 2, end: 5 }) == "M7 2v3"

test "an unbroken wall is one stroke, and a door cuts it in two" {
  cat = make(Picture.cat.design())
  door = cat.maze.grid.y(cat.maze.entrance())
  expect strokes_along(cat, 0, true).map(stroke => (stroke.start, stroke.end)) == [(0, 40)]
  expect strokes_along(cat, 0, false).map(stroke => (stroke.start, stroke.end))
    == [(0, door), (door + 1, 40)]
}

expect line(Grid { side: 3 }, [1, 4, 3]) == "M1.5 0.5h0L1.5 1.5L0.5 1.5"
expect line(Grid { side: 3 }, []) == ""

expect dots(Grid { side: 3 }, [1, 3]) == "M1.5 0.5h0M0.5 1.5h0"
expect squares(Grid { side: 3 }, [5]) == "M2 1h1v1h-1z"
