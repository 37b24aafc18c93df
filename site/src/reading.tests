// Reads the page's drawings back, as a person would see them, without using the code that made
// them.
import test_tabs { BrowserTab, css }

pub type Spot = (Int, Int)

fn outline(tab: BrowserTab, selector: Str) -> Text { tab.attribute(css(selector), "d") else "" }

// The cell that a point such as "3.5 7.5" is in.
fn spot(point: Str) -> Spot {
  numbers = point.words().list().map(word => word.cut('.').0.to_int() else panic("not a number"))
  (numbers[0], numbers[1])
}

// The cells that a line, a row of dots or a set of squares is drawn through, in order.
pub fn cells_drawn(tab: BrowserTab, selector: Str) -> List<Spot> {
  points = outline(tab, selector).replace("L", "M")
  points.split('M').list()[1..].map(point => spot(point.cut('h').0))
}

// The trail in the maze that's being solved, from its entrance to its tip.
pub fn trail(tab: BrowserTab) -> List<Spot> { cells_drawn(tab, "#game .trail") }

// The square of the board that a door's mark is in.
pub fn door_drawn(tab: BrowserTab, selector: Str) -> Spot {
  transform = tab.attribute(css(selector), "transform") else ""
  spot(transform.strip_prefix("translate(")?.cut(')').0 else panic("it isn't placed"))
}

// Each wall is kept as the two cells that it's between, the upper or left one first.
pub data DrawnMaze { side: Int, walls: Set<(Spot, Spot)> }

pub fn maze_drawn(tab: BrowserTab, svg: Str) -> DrawnMaze {
  var maze = DrawnMaze { side: 0, walls: Set() }
  for stroke in outline(tab, "{svg} .walls").split('M').list()[1..] {
    is_across = stroke.has('h')
    (start, length) = stroke.replace("v", "h").cut('h')
    (x, y) = spot(start)
    maze.side = max(maze.side, x)
    for i in 0..(length?.to_int() else panic("no length")) {
      maze.walls.add(
        if is_across { ((x + i, y - 1), (x + i, y)) } else { ((x - 1, y + i), (x, y + i)) }
      )
    }
  }

  maze
}

pub fn DrawnMaze.has(self, at: Spot) -> Bool { 0 <= at.0 < @side and 0 <= at.1 < @side }

// The places that are one step away with no wall between, including any outside the maze.
pub fn DrawnMaze.ways_from(self, at: Spot) -> List<Spot> {
  (x, y) = at
  [(x, y - 1), (x + 1, y), (x, y + 1), (x - 1, y)].filter(
    other => not @walls.has((at, other)) and not @walls.has((other, at))
  )
}

pub fn DrawnMaze.cells(self) -> List<Spot> {
  List.filled_by(@side * @side, i => (i % @side, i / @side))
}

// The cell inside each gap in the rim. A corner with two gaps is listed twice.
pub fn DrawnMaze.gaps(self) -> List<Spot> {
  @cells().flat_map(cell => @ways_from(cell).filter(other => not @has(other)).map(_ => cell))
}

// Checks that the maze has two doors and no loop, and that every cell can be reached. Returns the
// route from the door that's at `entrance` to the other.
pub fn DrawnMaze.solve(self, entrance: Spot) -> List<Spot> {
  doors = @gaps()
  expect doors.size == 2 and doors.has(entrance)

  var came_from = Map<Spot, Spot>(), pending: List<Spot> = [entrance]
  came_from[entrance] = entrance
  while pending.pop() is some(cell) {
    for other in @ways_from(cell) {
      if not @has(other) or came_from.get(cell) == other { continue }
      expect not came_from.has(other)
      came_from[other] = cell
      pending.push(other)
    }
  }

  expect came_from.size == @side * @side
  var route = doors.filter(door => door != entrance)
  while route.last() is some(cell) and cell != entrance {
    route.push(came_from.get(cell) else panic("not reached"))
  }

  route.reversed()
}
