// Builds the puzzle for a design.
//
// A panic blanks each view that reads the puzzle, and the design that caused it is saved. So only
// small views read it, which leaves the board, Undo, Clear and Shuffle to get out by.
import ./rules/code
import ./rules/design { Design }
import ./rules/puzzle { Proposal, Puzzle }

// No design is known to give a bad maze, so this is a port, through which a test can propose one.
// It takes the design's code, since a test's provider can only be passed plain data.
pub port Builder {
  propose(design_code: Str) pure -> Proposal
}

pub data RealBuilder {}

pub RealBuilder is Builder {
  fn propose(self, design_code: Str) -> Proposal {
    puzzle.propose(code.decode(design_code) else panic("a design's code reads back"))
  }
}

// Returns none if nothing is painted, or if the maze fails its check.
pub fn build(design: Design) -> Puzzle? {
  claim if result is some(built) { built.design == design }

  if design.is_blank() { return none }
  Puzzle.of(design, Builder.propose(code.encode(design)))
}
