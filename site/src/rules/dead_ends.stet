// Fills the space around the route with dead ends.
//
// Diggers set off from the route at intervals, and take turns to tunnel on. Their openings break up
// the wall along the picture's outline, and their long, winding corridors look like the route.
import random { Rng }
import ./grid { Grid }
import ./maze { Tree }

// About one in this many of the walls beside the route has an opening.
const opening_gap = 9

type Ground { grid: Grid, tree: Tree, is_dug: List<Bool> }

// The cells from the route to where the digger is now.
type Digger { tunnel: List<Int> }

pub fn grow(grid: Grid, route: [Int], edit rng: Rng) -> Tree {
  var ground = Ground(grid, route)
  var diggers = ground.open_route(route, edit rng)
  while not diggers.is_empty() {
    for edit digger in diggers { ground.advance(edit digger, edit rng) }
    diggers.retain(digger => not digger.tunnel.is_empty())
  }

  // The route can enclose a pocket that got no opening, such as an eye.
  for cell in route {
    var digger = Digger { tunnel: [cell] }
    while not digger.tunnel.is_empty() { ground.advance(edit digger, edit rng) }
  }

  ground.tree
}

fn Ground.new(grid: Grid, route: [Int]) -> Ground {
  tree = Tree { parents: List.filled(grid.size(), route[0]), depths: List.filled(grid.size(), 0) }
  var ground = Ground { grid, tree, is_dug: List.filled(grid.size(), false) }
  ground.is_dug[route[0]] = true
  for i in 1..route.size { ground.dig(route[i - 1], route[i]) }
  ground
}

fn Ground.open_route(edit self, route: [Int], edit rng: Rng) -> List<Digger> {
  var diggers = List<Digger>(), walls_to_pass = 1
  for cell in route {
    for side in @solid_neighbors(cell) {
      walls_to_pass -= 1
      if walls_to_pass > 0 { continue }
      @dig(cell, side)
      diggers.push(Digger { tunnel: [side] })
      walls_to_pass = rng.between(opening_gap / 2, opening_gap * 3 / 2)
    }
  }

  diggers
}

// Digs one more cell, or backs up by one if there's nowhere to dig.
fn Ground.advance(edit self, edit digger: Digger, edit rng: Rng) {
  here = digger.tunnel.last() else return
  if rng.choice(@solid_neighbors(here)) is some(ahead) {
    @dig(here, ahead)
    digger.tunnel.push(ahead)
  } else {
    _ = digger.tunnel.pop()
  }
}

fn Ground.solid_neighbors(self, cell: Int) -> List<Int> {
  @grid.neighbors(cell).filter(neighbor => not @is_dug[neighbor])
}

fn Ground.dig(edit self, from: Int, to: Int) {
  @is_dug[to] = true
  @tree.parents[to] = from
  @tree.depths[to] = @tree.depths[from] + 1
}
