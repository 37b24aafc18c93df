import crc
import ./design { Design, Detail, Door, board }
import ./pictures { Picture, from_art }
import ./puzzle { make }

expect spell(Stroke { is_across: true, line: 7, start: 2, end: 5 }) == "M2 7h3"
expect spell(Stroke { is_across: false, line: 7, start: 2, end: 5 }) == "M7 2v3"

test "an unbroken wall is one stroke, and a door cuts it in two" {
  cat = make(Picture.cat.design())
  door = cat.maze.grid.y(cat.maze.entrance())
  expect strokes_along(cat, 0, true).map(stroke => (stroke.start, stroke.end)) == [(0, 40)]
  expect strokes_along(cat, 0, false).map(stroke => (stroke.start, stroke.end))
    == [(0, door), (door + 1, 40)]
}

expect line(Grid { side: 3 }, [1, 4, 3]) == "M1.5 0.5h0L1.5 1.5L0.5 1.5"
expect line(Grid { side: 3 }, []) == ""

expect dots(Grid { side: 3 }, [1, 3]) == "M1.5 0.5h0M0.5 1.5h0"
expect squares(Grid { side: 3 }, [5]) == "M2 1h1v1h-1z"

fn fingerprint(take design: Design, detail: Detail) -> u32 {
  design.detail = detail
  crc.crc32(0, walls(make(design)))
}

// Links and saved designs hold no walls. If this fails, they'll open as other mazes, and an answer
// that's printed after the change won't match a maze that was printed before it.
test "a design keeps its maze from one version of the page to the next" {
  var brushed = Picture.night.design()
  for square in 0..board.size() / 2 { brushed.harden(square, true) }
  brushed.seed = 258

  // This one's first path has a patch, so it's searched for again.
  var specks = from_art("#\n.#.#\n.\n#....#")
  specks.place_doors(Door { edge: :left, along: 2 }, Door { edge: :up, along: 7 })

  designs = [Picture.cat.design(), brushed, specks]
  expect designs.map(design => fingerprint(design, :roomy)) == [1524756676, 1574542558, 419539596]
  expect designs.map(design => fingerprint(design, :fine)) == [2271307200, 1592918937, 3095377430]
}
