// Which maze goes on which page of a booklet, and which page on which sheet of paper.

const answers_per_page = 4

// Each of `mazes` has a page to itself, and the pages of `answers` follow.
pub data Booklet { mazes: List<Int>, answers: List<List<Int>> }

pub fn Booklet.of(numbers: [Int], has_mazes: Bool, has_answers: Bool) -> Booklet {
  claim if has_mazes { result.mazes == numbers } else { result.mazes.is_empty() }

  // The answers are in the same order, four to a page, and only the last page may have fewer.
  claim result.answers.size == if has_answers { (numbers.size + 3) / 4 } else { 0 }
  claim every i, page in result.answers { page == numbers[4 * i..min(4 * i + 4, numbers.size)] }

  var booklet = Booklet { mazes: [], answers: [] }
  if has_mazes { booklet.mazes.extend(numbers) }
  if has_answers {
    for page in numbers.chunks(answers_per_page) { booklet.answers.push(page) }
  }

  booklet
}

// What's printed on one side of a sheet. A spacer keeps the answers off the back of the last maze.
pub type Side = maze(Int) | spacer | answers(List<Int>)

// The pages that the printer gets, in order.
pub fn Booklet.sides(self, is_two_sided: Bool) -> List<Side> {
  // Every maze comes first and every page of answers last, in order, with only a spacer between.
  spec gap = result.size - @mazes.size - @answers.size
  claim gap == if is_two_sided and @mazes.size % 2 == 1 and @answers.size > 0 { 1 } else { 0 }
  claim every i, number in @mazes { result[i] == :maze(number) }
  claim if gap == 1 { result[@mazes.size] == :spacer }
  claim every i, numbers in @answers { result[@mazes.size + gap + i] == :answers(numbers) }

  var sides = @mazes.map(number => Side.maze(number))
  if is_two_sided and sides.size % 2 == 1 and not @answers.is_empty() { sides.push(:spacer) }
  sides + @answers.map(numbers => Side.answers(numbers))
}

// `back` is none if the printer gets no page for it.
pub data Sheet { front: Side, back: Side? }

// The paper that a printer puts those pages on.
pub fn sheets_for(sides: [Side], is_two_sided: Bool) -> List<Sheet> {
  claim result.size == if is_two_sided { (sides.size + 1) / 2 } else { sides.size }
  claim every i, sheet in result {
    if is_two_sided {
      sheet.front == sides[2 * i] and sheet.back == sides.get(2 * i + 1)
    } else {
      sheet.front == sides[i] and sheet.back is none
    }
  }

  var sheets = List<Sheet>()
  for printed in sides.chunks(if is_two_sided { 2 } else { 1 }) {
    sheets.push(Sheet { front: printed[0], back: printed.get(1) })
  }

  sheets
}

pub type PrinterSetting = one_sided | two_sided

// What has to be chosen in the printer's dialog, since the page can't see the printer.
pub fn Booklet.setting_needed(self, is_two_sided: Bool) -> PrinterSetting? {
  // It's the setting that the sheets were counted for.
  claim if result is some(needed) { (needed == :two_sided) == is_two_sided }

  if @mazes.is_empty() and @answers.is_empty() { return none }
  if is_two_sided { return :two_sided }
  if @mazes.is_empty() or @answers.is_empty() { none } else { :one_sided }
}

// A spacer only ever takes the back of a sheet, so it wastes no paper.
pub proof fn a_spacer_is_never_a_front(booklet: Booklet, is_two_sided: Bool) {
  claim every sheet in sheets_for(booklet.sides(is_two_sided), is_two_sided) {
    sheet.front is not :spacer
  }
}

// Whoever is handed a maze can't turn it over and find an answer, if the printer is set as the
// booklet asks. If it asks for no setting, the printer may have been left either way.
pub proof fn the_setting_keeps_answers_off_the_mazes(
  booklet: Booklet,
  is_two_sided: Bool,
  printer: PrinterSetting,
) {
  claim if (booklet.setting_needed(is_two_sided) else printer) == printer {
    every sheet in sheets_for(booklet.sides(is_two_sided), printer == :two_sided) {
      not (sheet.front is :maze(_) and sheet.back is some(:answers(_)))
        and not (sheet.front is :answers(_) and sheet.back is some(:maze(_)))
    }
  }
}
