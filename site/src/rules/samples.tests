// Designs for generated tests. Random squares alone would nearly always give a few specks.
import random
import ./design { Design, Detail, Door, Seed, board }

pub type Eighths = Int where 0 <= it <= 8

pub data Recipe {
  paint: Eighths,
  hard: Eighths,
  entrance: Door,
  exit: Door,
  detail: Detail,
  seed: Seed,
}

// Scatters paint and hard squares, each over so many eighths of the board, and paints one more.
pub fn Recipe.design(self) -> Design {
  var design = Design(), rng = random.new(@seed)
  for square in 0..board.size() {
    design.paint(square, rng.below(8) < @paint)
    design.harden(square, rng.below(8) < @hard)
  }

  design.paint(board.at(rng.between(1, 18), rng.between(1, 18)), true)
  design.place_doors(@entrance, @exit)
  design.detail = @detail
  design.seed = @seed
  design
}

pub type Spacing = Int where 1 <= it <= 6

// Regular dots or stripes, which crowd the links together far more than scattered paint does.
pub data Pattern {
  across: Spacing,
  down: Spacing,
  stagger: Spacing,
  entrance: Door,
  exit: Door,
  detail: Detail,
  seed: Seed,
}

pub fn Pattern.design(self) -> Design {
  var design = Design()
  for y in 1..board.side by @down {
    for x in y / @down * @stagger % @across..board.side by @across {
      design.paint(board.at(x, y), true)
    }
  }

  design.place_doors(@entrance, @exit)
  design.detail = @detail
  design.seed = @seed
  design
}
