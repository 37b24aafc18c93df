// Which maze goes on which sheet of a booklet.

const answers_per_sheet = 4

// Each of `mazes` has a sheet to itself. The sheets of `answers` follow, so no sheet has both.
pub data Booklet { mazes: List<Int>, answers: List<List<Int>> }

pub fn Booklet.of(numbers: [Int], has_mazes: Bool, has_answers: Bool) -> Booklet {
  claim if has_mazes { result.mazes == numbers } else { result.mazes.is_empty() }

  // The answers are in the same order, four to a sheet, and only the last sheet may have fewer.
  claim result.answers.size == if has_answers { (numbers.size + 3) / 4 } else { 0 }
  claim every i, sheet in result.answers { sheet == numbers[4 * i..min(4 * i + 4, numbers.size)] }

  var booklet = Booklet { mazes: [], answers: [] }
  if has_mazes { booklet.mazes.extend(numbers) }
  if has_answers {
    for sheet in numbers.chunks(answers_per_sheet) { booklet.answers.push(sheet) }
  }

  booklet
}

pub fn Booklet.sheet_count(self) -> Int { @mazes.size + @answers.size }
