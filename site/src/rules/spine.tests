import random
import ./design { Design, Door, board }
import ./pictures { from_art }

fn with_doors(take design: Design, entrance: Door, exit: Door) -> Blocks {
  design.place_doors(entrance, exit)
  Blocks(design)
}

test "a spine follows the paint, though a straight line is shorter" (seed: u8) {
  bowl = from_art("#................#\n#................#\n##################")
  blocks = with_doors(bowl, Door { edge: :left, along: 1 }, Door { edge: :right, along: 1 })
  var rng = random.new(seed)
  spine = through_picture(blocks, [], edit rng) else panic("nothing is in the way")
  expect spine.filter(block => not blocks.is_painted[block]) == [board.at(0, 1), board.at(19, 1)]
}

test "a new stop goes where it's on the way" {
  blocks = with_doors(Design(), Door { edge: :left, along: 5 }, Door { edge: :right, along: 5 })
  (west, middle, east) = (board.at(3, 9), board.at(9, 9), board.at(15, 9))
  expect with_stop(blocks, [west, east], middle) == [west, middle, east]
  expect with_stop(blocks, [west, east], west) == [west, east]
}

test "a spine along the frame goes round the corner" {
  blocks = with_doors(Design(), Door { edge: :left, along: 2 }, Door { edge: :up, along: 1 })
  expect along_frame(blocks) == [40, 20, 0, 1]
}

test "a strand along a spine takes single steps from one door's edge to the other's" (
  entrance: Door,
  exit: Door,
  takes_second_lane: Bool,
) {
  blocks = with_doors(Design(), entrance, exit)
  cells = lay(blocks, along_frame(blocks), takes_second_lane).cells()
  expect blocks.cells.is_on_edge(cells[0], blocks.entrance.edge)
  expect blocks.cells.is_on_edge(cells[cells.size - 1], blocks.exit.edge)
  for i in 1..cells.size { expect blocks.cells.are_neighbors(cells[i - 1], cells[i]) }
}
