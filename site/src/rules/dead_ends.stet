// Fills the space around the route with dead ends.
//
// Diggers set off from the route at intervals, and take turns to tunnel on. Their openings break up
// the wall along the picture's outline, and their long, winding corridors look like the route.
import random { Rng }
import ./design { Design }
import ./grid { Grid }
import ./maze { Tree }
import ./texture { Texture, textures }

type Ground { grid: Grid, textures: List<Texture>, tree: Tree, is_dug: List<Bool> }

// `tunnel` is the cells from where the digger set off to where it is now.
type Digger { tunnel: List<Int>, pace: Int = 1 }

pub fn grow(design: Design, route: [Int], edit rng: Rng) -> Tree {
  var ground = Ground(design, route)
  ground.dig_out(ground.open_route(route, edit rng), edit rng)

  // The route can enclose a pocket that got no opening, such as an eye.
  for cell in route { ground.dig_out([Digger { tunnel: [cell] }], edit rng) }
  ground.tree
}

fn Ground.new(design: Design, route: [Int]) -> Ground {
  grid = design.detail.grid()
  var ground = Ground {
    grid,
    textures: textures(design),
    tree: Tree { parents: List.filled(grid.size(), route[0]), depths: List.filled(grid.size(), 0) },
    is_dug: List.filled(grid.size(), false),
  }

  ground.is_dug[route[0]] = true
  for i in 1..route.size { ground.dig(route[i - 1], route[i]) }
  ground
}

// The chances add up from wall to wall, which spaces the openings more evenly than a separate draw
// for each would, and leaves no long stretch of the outline unbroken.
fn Ground.open_route(edit self, route: [Int], edit rng: Rng) -> List<Digger> {
  var diggers = List<Digger>(), until_opening = 0.3
  for cell in route {
    for side in @solid_neighbors(cell) {
      texture = if @textures[cell] == :hard { Texture.hard } else { @textures[side] }
      until_opening -= texture.opening_chance
      if until_opening > 0.0 { continue }
      @dig(cell, side)
      diggers.push(Digger { tunnel: [side], pace: texture.pace })
      until_opening = 0.5 + rng.float()
    }
  }

  diggers
}

fn Ground.dig_out(edit self, take starters: List<Digger>, edit rng: Rng) {
  var diggers = starters
  while not diggers.is_empty() {
    var forks = List<Digger>()
    for edit digger in diggers {
      for _ in 0..digger.pace {
        if @advance(edit digger, edit rng) is some(fork) { forks.push(fork) }
      }
    }

    diggers.retain(digger => not digger.tunnel.is_empty())
    diggers.append(forks)
  }
}

// Digs one more cell, or backs up by one if there's nowhere to dig. Returns a new digger if the
// tunnel forks.
fn Ground.advance(edit self, edit digger: Digger, edit rng: Rng) -> Digger? {
  here = try digger.tunnel.last()
  ahead = @choose_way(here, edit rng) else {
    _ = digger.tunnel.pop()
    return none
  }

  @dig(here, ahead)
  digger.tunnel.push(ahead)
  if not rng.chance(@textures[here].fork_chance) { return none }
  branch = try @choose_way(here, edit rng)
  @dig(here, branch)
  Digger { tunnel: [branch], pace: digger.pace }
}

fn Ground.choose_way(self, here: Int, edit rng: Rng) -> Int? {
  ways = @solid_neighbors(here)
  straight_on = 2 * here - @tree.parents[here]
  corner_odds = @textures[here].tunnel_corner_odds
  ways[try rng.weighted(ways.map(way => if way == straight_on { 1.0 } else { corner_odds }))]
}

fn Ground.solid_neighbors(self, cell: Int) -> List<Int> {
  @grid.neighbors(cell).filter(neighbor => not @is_dug[neighbor])
}

fn Ground.dig(edit self, from: Int, to: Int) {
  @is_dug[to] = true
  @tree.parents[to] = from
  @tree.depths[to] = @tree.depths[from] + 1
}
