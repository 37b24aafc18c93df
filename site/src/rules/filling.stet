// Fills the picture from a spine.
//
// The strand bulges into one painted block after another. When no more paint is within reach, it
// goes out and back along the shortest link to some that's left.
import random { Rng }
import ./blocks { Blocks }
import ./grid { Direction, opposite }
import ./spine
import ./strand { Strand }

pub type Filling {
  blocks: Blocks,
  avoids_posts: Bool,
  is_threaded: List<Bool>,
  pub readonly strand: Strand,

  // The painted blocks that it took a link to reach.
  pub readonly link_ends: List<Int> = [],
}

// Returns none if the spine leaves some paint out of reach.
pub fn fill(
  blocks: Blocks,
  line: [Int],
  takes_second_lane: Bool,
  edit rng: Rng,
  avoids_posts: Bool = false,
) -> Filling? {
  var filling = Filling {
    blocks,
    avoids_posts,
    is_threaded: List.filled(blocks.grid.size(), false),
    strand: spine.lay(blocks, line, takes_second_lane),
  }

  for block in line {
    filling.is_threaded[block] = true
    if blocks.is_painted[block] { filling.widen(block) }
  }

  filling.spread_from(line, edit rng)
  while filling.has_paint_left() {
    link = try filling.shortest_link()
    for i in 1..link.size {
      filling.reach(link[i - 1], blocks.direction(link[i - 1], link[i]))
    }

    filling.link_ends.push(link[link.size - 1])
    filling.spread_from(link, edit rng)
  }

  filling
}

fn Filling.has_paint_left(self) -> Bool {
  for block, is_painted in @blocks.is_painted {
    if is_painted and not @is_threaded[block] { return true }
  }

  false
}

// Takes in all the paint that's joined to these blocks, in a random order.
fn Filling.spread_from(edit self, start: [Int], edit rng: Rng) {
  var pending: List<Int> = start
  while not pending.is_empty() {
    block = pending.swap_remove(rng.below(pending.size))
    for direction in Direction.all {
      neighbor = @free_neighbor(block, direction) else continue
      if @blocks.is_painted[neighbor] and @can_reach(block, direction) {
        @reach(block, direction)
        pending.push(neighbor)
      }
    }
  }
}

// A line of blocks that starts on the strand, and ends at the nearest paint that isn't.
fn Filling.shortest_link(self) -> List<Int>? {
  var came_from = List<Int?>.filled(@is_threaded.size, none)
  var queue = Deque<Int>()
  for block, is_threaded in @is_threaded {
    if is_threaded {
      came_from[block] = block
      queue.push_back(block)
    }
  }

  while queue.pop_front() is some(block) {
    for direction in Direction.all {
      neighbor = @free_neighbor(block, direction) else continue
      if came_from[neighbor] is not none { continue }
      if @is_threaded[block] and not @can_reach(block, direction) { continue }
      came_from[neighbor] = block
      if @blocks.is_painted[neighbor] { return spine.trace_back(came_from, neighbor) }
      queue.push_back(neighbor)
    }
  }

  none
}

fn Filling.free_neighbor(self, block: Int, direction: Direction) -> Int? {
  neighbor = try @blocks.grid.step(block, direction)
  is_barred = @avoids_posts and @blocks.is_post(neighbor) and not @blocks.is_painted[neighbor]
  if @is_threaded[neighbor] or is_barred { none } else { neighbor }
}

// The strand can only bulge out of a block by a side that it runs along.
fn Filling.can_reach(self, block: Int, direction: Direction) -> Bool {
  @runs_along(block, direction) or @can_widen(block, direction)
}

fn Filling.runs_along(self, block: Int, side: Direction) -> Bool {
  (a, b) = @blocks.side(block, side)
  @strand.are_joined(a, b)
}

// Whether the strand takes just half of a block, as on a spine, and leaves this side of it free.
fn Filling.can_widen(self, block: Int, side: Direction) -> Bool {
  (a, b) = @blocks.side(block, side)
  not @strand.has(a) and not @strand.has(b) and @runs_along(block, opposite(side))
}

fn Filling.widen(edit self, block: Int) {
  for side in Direction.all {
    if @can_widen(block, side) { @bulge(block, opposite(side), side) }
  }
}

// Fills the neighboring block.
fn Filling.reach(edit self, block: Int, direction: Direction) {
  neighbor = @free_neighbor(block, direction) else panic("that block isn't free")
  if not @runs_along(block, direction) { @widen(block) }
  @bulge(block, direction, direction)
  @widen(neighbor)
  @is_threaded[neighbor] = true
}

fn Filling.bulge(edit self, block: Int, side: Direction, toward: Direction) {
  (a, b) = @blocks.side(block, side)
  @strand.bulge(a, b, toward)
}
