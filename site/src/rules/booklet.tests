// What each sheet has on it, as in "1|2" for two mazes, "3|-" for a spacer, or "a1 a2" for answers.
fn laid_out(numbers: [Int], is_two_sided: Bool) -> List<Text> {
  sheets_for(Booklet.of(numbers, true, true).sides(is_two_sided), is_two_sided).map(sheet => {
    if sheet.back is some(back) { "{named(sheet.front)}|{named(back)}" } else { named(sheet.front) }
  })
}

fn named(side: Side) -> Text {
  match side {
    :maze(number) => "{number}"
    :spacer => "-"
    :answers(numbers) => numbers.map(number => "a{number}").join(" ")
  }
}

expect laid_out([], true) == []
expect laid_out([7], true) == ["7|-", "a7"]
expect laid_out([7], false) == ["7", "a7"]
expect laid_out([2, 7], true) == ["2|7", "a2 a7"]
expect laid_out([1, 3, 4, 5, 6], true) == ["1|3", "4|5", "6|-", "a1 a3 a4 a5|a6"]

test "on both sides, the mazes and the answers each take half of their paper, rounded up" {
  (count, has_mazes, has_answers) = (each(0..=40), each(true, false), each(true, false))
  booklet = Booklet.of(List.filled_by(count, i => i + 1), has_mazes, has_answers)
  for_mazes = if has_mazes { count.ceil_div(2) } else { 0 }
  for_answers = if has_answers { count.ceil_div(8) } else { 0 }
  expect sheets_for(booklet.sides(true), true).size == for_mazes + for_answers
}
