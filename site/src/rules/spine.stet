// A spine is a line of blocks from the entrance to the exit. The rest of the picture hangs from it.
import random { Rng }
import ./blocks { Blocks }
import ./grid { Grid }
import ./strand { Strand }

const painted_toll = 1
const bare_toll = 14

// This much chance in each toll makes a spine wander, so that it doesn't stand out as a straight
// corridor.
const toll_spread = 7

// Keeps to the paint where it can, and calls at each stop in turn. Returns none if it shuts itself
// in on the way.
pub fn through_picture(blocks: Blocks, stops: [Int], edit rng: Rng) -> List<Int>? {
  var tolls = List<Int?>()
  for is_painted in blocks.is_painted {
    tolls.push(rng.below(toll_spread) + if is_painted { painted_toll } else { bare_toll })
  }

  var line: List<Int> = [blocks.at_door(blocks.entrance)]
  goals = stops + [blocks.at_door(blocks.exit)]
  for goal in goals { tolls[goal] = none }
  for goal in goals {
    for block in line { tolls[block] = none }
    tolls[goal] = 0
    leg = try cheapest_line(blocks, tolls, line[line.size - 1], goal)
    line.extend(leg[1..])
  }

  line
}

// Adds a stop at the place in the order where it makes the smallest detour.
pub fn with_stop(blocks: Blocks, stops: [Int], stop: Int) -> List<Int> {
  if stops.has(stop) { return stops }
  calls = [blocks.at_door(blocks.entrance)] + stops + [blocks.at_door(blocks.exit)]
  places = List.filled_by(stops.size + 1, i => i)
  place = places.min_by(i => detour(blocks.grid, calls[i], stop, calls[i + 1]))
    else panic("there's always one")
  stops[..place] + [stop] + stops[place..]
}

fn detour(grid: Grid, from: Int, stop: Int, to: Int) -> Int {
  grid.distance(from, stop) + grid.distance(stop, to) - grid.distance(from, to)
}

// Keeps to the frame, so it never cuts one part of the picture off from another.
pub fn along_frame(blocks: Blocks) -> List<Int> {
  var tolls = List<Int?>()
  for block in 0..blocks.grid.size() {
    tolls.push(if blocks.grid.is_on_rim(block) { 1 } else { none })
  }

  cheapest_line(blocks, tolls, blocks.at_door(blocks.entrance), blocks.at_door(blocks.exit))
    else panic("the frame joins every pair of doors")
}

// Dijkstra's search. A block whose toll is none can't be entered.
fn cheapest_line(blocks: Blocks, tolls: [Int?], from: Int, to: Int) -> List<Int>? {
  var came_from = List<Int?>.filled(tolls.size, none)
  var frontier = Heap<(Int, Int)>()
  came_from[from] = from
  frontier.push((0, from), (a, b) => a < b)
  while frontier.pop((a, b) => a < b) is some((cost, block)) {
    if block == to { return trace_back(came_from, to) }
    for neighbor in blocks.grid.neighbors(block) {
      if came_from[neighbor] is not none { continue }
      toll = tolls[neighbor] else continue
      came_from[neighbor] = block
      frontier.push((cost + toll, neighbor), (a, b) => a < b)
    }
  }

  none
}

// The line that a search took to `end`. It starts at a block that came from itself.
pub fn trace_back(came_from: [Int?], end: Int) -> List<Int> {
  var line: List<Int> = [end], block = end
  while came_from[block] is some(earlier) and earlier != block {
    line.push(earlier)
    block = earlier
  }

  line.reversed()
}

// Lays a strand along a spine, through two cells of each block: the one where it comes in, and the
// one beside that from which it can leave. It can come in by either cell of the entrance.
pub fn lay(blocks: Blocks, spine: [Int], takes_second_lane: Bool) -> Strand {
  lanes = blocks.side(spine[0], blocks.entrance.edge)
  var way_in = if takes_second_lane { lanes.1 } else { lanes.0 }
  var cells = List<Int>()
  for i, block in spine {
    heading = spine.get(i + 1).map(next => blocks.direction(block, next)) else blocks.exit.edge
    (a, b) = blocks.side(block, heading)
    way_out = if blocks.cells.are_neighbors(way_in, a) { a } else { b }
    cells.extend([way_in, way_out])
    way_in = way_out + blocks.cells.at(heading.dx, heading.dy)
  }

  Strand(blocks.cells, cells)
}
