// Ready-made pictures to start from.
import ./design { Design, Door, board }

pub table Picture | label: Str  | entrance: Door                  | exit: Door                       | art: Str {
  cat             | "Cat"       | Door { edge: :left, along: 4 }  | Door { edge: :right, along: 17 } | cat_art
  fish            | "Fish"      | Door { edge: :left, along: 6 }  | Door { edge: :right, along: 11 } | fish_art
  rocket          | "Rocket"    | Door { edge: :down, along: 9 }  | Door { edge: :up, along: 10 }    | rocket_art
  dinosaur        | "Dinosaur"  | Door { edge: :left, along: 14 } | Door { edge: :right, along: 3 }  | dinosaur_art
  umbrella        | "Umbrella"  | Door { edge: :up, along: 9 }    | Door { edge: :down, along: 7 }   | umbrella_art
  night           | "Night sky" | Door { edge: :left, along: 9 }  | Door { edge: :right, along: 13 } | night_art
}

pub fn Picture.design(self) -> Design {
  var design = from_art(@art)
  design.place_doors(@entrance, @exit)
  design
}

// Each `#` is a painted square, counted from the top left corner inside the frame.
pub fn from_art(art: Str) -> Design {
  var design = Design()
  for y, line in art.lines() {
    for x, mark in line.bytes { design.paint(board.at(x + 1, y + 1), mark == '#') }
  }

  design
}

const cat_art = """
  ..................
  ..#.....#.........
  ..##...##.........
  ..#######.........
  ..#######.........
  ..#.###.#.........
  ..#######.....##..
  ..#######.....###.
  ...#####.......##.
  ....####.......##.
  ...######......##.
  ...#######....###.
  ...########...##..
  ...#########..##..
  ...#########.###..
  ...############...
  ..############....
  ..................
  """

const fish_art = """
  ..................
  ..............##..
  ..............##..
  ..................
  ........##........
  .......####.....#.
  .#....#######.....
  .##..#########....
  .##########.###...
  ..##############..
  ..#############...
  .##############...
  .##..#########....
  .#....#######.....
  ........###.......
  ........##........
  ..................
  ..................
  """

const rocket_art = """
  ........##........
  .......####.......
  ......######......
  ......######......
  .....########.....
  .....###..###.....
  .....###..###.....
  .....########.....
  .....########.....
  .....########.....
  ....##########....
  ...############...
  ..##############..
  ..###.######.###..
  ..##..........##..
  ..#....####....#..
  .......####.......
  ........##........
  """

const dinosaur_art = """
  ..................
  ..........######..
  .........##.#####.
  .........########.
  .........########.
  .........####.....
  .........######...
  .#......####......
  .#.....#######....
  .##..########.....
  .############.....
  .############.....
  ..##########......
  ...########.......
  ....###.##........
  ....##...#........
  ....###..##.......
  ..................
  """

const umbrella_art = """
  ..................
  ........##........
  ......######......
  ....##########....
  ...############...
  ..##############..
  ..##############..
  .################.
  .################.
  .#..#...##...#..#.
  ........##........
  ........##........
  ........##........
  ........##........
  ....##..##........
  ....######........
  .....####.........
  ..................
  """

const night_art = """
  ..................
  ......###.....#...
  ....####.....###..
  ...####.......#...
  ..####............
  ..####............
  .####.....#.......
  .####....###......
  .####.....#.......
  .#####............
  .#####.........#..
  ..#####.......###.
  ..#######...#..#..
  ...##########.....
  ....########......
  ......####........
  ..................
  ..................
  """
