// How the maze is made in a plain area, and in one that's been brushed to be harder.
import ./design { Design }

// - `route_corner_odds`: how much likelier a stir is for each corner that it adds to the route.
// - `tunnel_corner_odds`: how much likelier a dead end is to turn one way than to go straight on.
//   The two are matched by measurement, so that the picture winds as much as its surroundings.
// - `opening_chance`: the share of the walls beside the route that open into a wrong turn.
// - `fork_chance`: how often a dead end splits in two.
// - `pace`: how many cells a wrong turn grows by at a time, so the faster ones end up longer.
pub table Texture | route_corner_odds: F64 | tunnel_corner_odds: F64 | opening_chance: F64
    | fork_chance: F64 | pace: Int {
  plain | 1.2 | 1.0 | 0.11 | 0.0  | 1
  hard  | 3.0 | 4.0 | 0.33 | 0.25 | 3
}

// The texture of each cell of a design's maze.
pub fn textures(design: Design) -> List<Texture> {
  grid = design.detail.grid()
  List.filled_by(grid.size(), cell => if design.is_hard_at(grid, cell) {
    Texture.hard
  } else {
    Texture.plain
  })
}
