import test_tabs { BrowserTab, css, open_tab }
import ./hands {
  click_each, keep_pictures, on_paper, press_keep, printed_words, remove_maze, shelved, spoil,
}
import ./reading { cells_drawn, maze_drawn }
import ./rules/pictures { Picture }

with test_tabs

const both_sides = "Both sides of the paper"

const advice =
  "Choose two-sided printing in the printer’s own dialog. This page can’t do that for you."

// What each side is marked with, in the preview or on paper.
fn marks(tab: BrowserTab, place: Str) -> List<Text> {
  List.filled_by(
    tab.count(css("{place} .paper")),
    i => tab.texts(css("{place} .paper:nth-child({i + 1}) .mark")).join(", "),
  )
}

fn expect_sheets(tab: BrowserTab, button: Str, sheets: List<Text>) {
  expect tab.is_enabled(button) and marks(tab, ".print-preview") == sheets
  on_paper(tab, () => {
    expect marks(tab, "#printout") == sheets and not tab.is_visible("Your shelf")
  })
}

// Each of `sheets` is the marks on a front and on its back. A last back that's bare isn't a page.
fn expect_two_sided(tab: BrowserTab, button: Str, sheets: List<(Text, Text)>) {
  expect tab.is_enabled(button) and tab.is_visible(advice)
  expect tab.count(css(".two-sides")) == sheets.size
  for i, (front, back) in sheets {
    sides = ".two-sides:nth-child({i + 1}) > figure"
    expect tab.texts(css("{sides} > figcaption")) == ["Sheet {i + 1}, front", "Sheet {i + 1}, back"]
    expect tab.texts(css("{sides}:first-child .mark")).join(", ") == front
    expect tab.texts(css("{sides}:last-child .mark")).join(", ") == back
  }

  var pages = sheets.flat_map(((front, back)) => [front, back])
  if pages.last() == "" { _ = pages.pop() }
  on_paper(tab, () => {
    expect marks(tab, "#printout") == pages and not tab.is_visible(advice)
    expect not tab.screen().contains("Sheet ")
  })
}

test "the ticked mazes come first, by number, and then their answers, four to a sheet" {
  set_time_limit(120s)
  tab = open_tab("/")
  keep_pictures(tab, Picture.all.map(picture => picture.label))
  remove_maze(tab, 2)
  expect tab.is_disabled("Print the booklet") and marks(tab, ".print-preview") == []
  tab.type("Heading of Maze 4", "For Saturday")
  tab.click("Tick all")
  mazes: List<Text> = ["Maze 1", "Maze 3", "Maze 4", "Maze 5", "Maze 6"]
  answers: List<Text> = ["Answer 1, Answer 3, Answer 4, Answer 5", "Answer 6"]
  expect_sheets(tab, "Print seven sheets", mazes + answers)
  tab.click("Just the answers")
  expect_sheets(tab, "Print two sheets", answers)
  tab.click("Just the mazes")
  expect_sheets(tab, "Print five sheets", mazes)
  usual = "What’s hiding in this maze?"
  expect on_paper(tab, () => tab.texts(css("h3"))) == [usual, usual, "For Saturday", usual, usual]

  click_each(tab, ["Tick all", "Maze 4"])
  expect_sheets(tab, "Print one sheet", ["Maze 4"])
  tab.click("Mazes and answers")
  expect_sheets(tab, "Print two sheets", ["Maze 4", "Answer 4"])
  tab.click("Maze 1")
  expect_sheets(tab, "Print three sheets", ["Maze 1", "Maze 4", "Answer 1, Answer 4"])
  expect not tab.is_checked("Tick all")
}

test "each sheet has the walls that were kept, and each answer is the way through them" {
  tab = open_tab("/")
  previews = ["Fish", "Shuffle", "Fine"].map(step => {
    tab.click(step)
    _ = press_keep(tab)
    (maze_drawn(tab, "#preview"), cells_drawn(tab, "#preview .trail"))
  })

  tab.click("Rocket")
  tab.reload()
  click_each(tab, ["Shelf", "Tick all"])
  for place in [".print-preview", "#printout"] {
    for i, (walls, route) in previews {
      side = "{place} .question:nth-child({i + 1})"
      answer = "{place} .answers figure:nth-child({i + 1})"
      expect maze_drawn(tab, side) == walls and maze_drawn(tab, answer) == walls
      expect cells_drawn(tab, "{side} .trail") + cells_drawn(tab, "{side} .picture") == []
      expect cells_drawn(tab, "{answer} .trail") == route and walls.solve(route[0]) == route
    }
  }

  tab.click(both_sides)
  for i, (walls, route) in previews {
    previewed = ".two-sides:nth-child({i / 2 + 1}) > figure:nth-child({i % 2 + 1})"
    for side in [previewed, "#printout .question:nth-child({i + 1})"] {
      expect maze_drawn(tab, side) == walls and cells_drawn(tab, "{side} .trail") == []
    }

    for place in [".print-preview", "#printout"] {
      answer = "{place} .answers figure:nth-child({i + 1})"
      expect maze_drawn(tab, answer) == walls and cells_drawn(tab, "{answer} .trail") == route
    }
  }
}

test "a maze that fails its check is left out with its answer, and the screen says which" {
  tab = open_tab("/")
  keep_pictures(tab, ["Cat", "Fish", "Rocket"])
  click_each(tab, ["Shelf", "Tick all"])
  spoil(tab, 2)
  expect tab.texts(css("#booklet [role=alert]"))
    == ["Maze 2 fails its check, so it’s left out with its answer."]
  expect_sheets(tab, "Print three sheets", ["Maze 1", "Maze 3", "Answer 1, Answer 3"])

  // The board's maze mustn't be printed in its place.
  click_each(tab, ["Maze 1", "Maze 3"])
  expect tab.is_disabled("Print the booklet") and tab.count(css(".maze")) == 0
}

test "the browser's Print only gives the booklet on Shelf, while something is ticked" {
  (tab, other) = (open_tab("/"), open_tab("/"))
  keep_pictures(tab, ["Cat", "Fish"])
  tab.click("Rocket")
  rocket = maze_drawn(tab, "#preview")
  for (step, mark_count) in [
    ("Shelf", 0),
    ("Maze 2", 2),
    ("Draw", 0),
    ("Print", 0),
    ("Shelf", 2),
    ("Solve Maze 1", 1),
    ("Back to the shelf", 2),
  ] {
    tab.click(step)
    expect tab.count(css("#printout .mark")) == mark_count
    expect (maze_drawn(tab, "#printout .question") == rocket) == (mark_count == 0)
  }

  remove_maze(other, 2)
  expect tab.is_disabled("Print the booklet") and maze_drawn(tab, "#printout .answer") == rocket
}

test "the question before a removal isn't printed over the booklet" {
  tab = open_tab("/")
  keep_pictures(tab, ["Cat"])
  click_each(tab, ["Shelf", "Tick all"])
  before = printed_words(tab)
  tab.click("Remove Maze 1")
  expect tab.is_visible("Remove Maze 1?")
  expect printed_words(tab) == before
}

test "the shelf holds 40, whose booklet is 50 sheets, or 25 on both sides" {
  set_time_limit(120s)
  tab = open_tab("/")
  for number in 1..=40 {
    expect press_keep(tab) == "Kept on the shelf as Maze {number}."
    tab.click("Shuffle")
  }

  expect press_keep(tab) == "The shelf is full, with 40 mazes. Remove one to make room."
  expect shelved(tab) == List.filled_by(40, i => "Maze {i + 1}")
  remove_maze(tab, 1)
  tab.click("Draw")
  expect press_keep(tab) == "Kept on the shelf as Maze 41."
  click_each(tab, ["Shelf", "Tick all"])
  expect tab.is_enabled("Print 50 sheets") and tab.count(css("#printout .paper")) == 50
  expect marks(tab, ".print-preview")[39..41]
    == ["Maze 41", "Answer 2, Answer 3, Answer 4, Answer 5"]
  tab.click(both_sides)
  expect tab.is_enabled("Print 25 sheets") and tab.count(css("#printout .paper")) == 50
}

test "on both sides, four mazes and their answers are three sheets and five pages" {
  set_time_limit(120s)
  tab = open_tab("/")
  keep_pictures(tab, ["Cat", "Fish", "Rocket", "Dinosaur"])
  click_each(tab, ["Shelf", "Tick all", "Mazes and answers"])
  expect not tab.is_checked(both_sides) and tab.is_enabled("Print five sheets")
  tab.click(both_sides)
  expect_two_sided(tab, "Print three sheets", [
    ("Maze 1", "Maze 2"),
    ("Maze 3", "Maze 4"),
    ("Answer 1, Answer 2, Answer 3, Answer 4", ""),
  ])
}

test "on both sides, six mazes and their answers are four sheets, and eight again with the box off" {
  set_time_limit(120s)
  tab = open_tab("/")
  keep_pictures(tab, Picture.all.map(picture => picture.label))
  click_each(tab, ["Shelf", "Tick all", both_sides])
  answers: List<Text> = ["Answer 1, Answer 2, Answer 3, Answer 4", "Answer 5, Answer 6"]
  expect_two_sided(tab, "Print four sheets", [
    ("Maze 1", "Maze 2"),
    ("Maze 3", "Maze 4"),
    ("Maze 5", "Maze 6"),
    (answers[0], answers[1]),
  ])

  tab.click(both_sides)
  expect_sheets(tab, "Print eight sheets", List.filled_by(6, i => "Maze {i + 1}") + answers)
  expect not tab.is_visible(advice)
}

test "on both sides, the last of five mazes has its sheet to itself, with or without answers" {
  set_time_limit(120s)
  tab = open_tab("/")
  keep_pictures(tab, Picture.all.map(picture => picture.label))
  remove_maze(tab, 2)
  click_each(tab, ["Tick all", both_sides, "Just the mazes"])
  mazes: List<(Text, Text)> = [("Maze 1", "Maze 3"), ("Maze 4", "Maze 5"), ("Maze 6", "")]
  answers: List<(Text, Text)> = [("Answer 1, Answer 3, Answer 4, Answer 5", "Answer 6")]
  expect_two_sided(tab, "Print three sheets", mazes)
  tab.click("Just the answers")
  expect_two_sided(tab, "Print one sheet", answers)
  tab.click("Mazes and answers")
  expect_two_sided(tab, "Print four sheets", mazes + answers)
  spacer = on_paper(tab, () => tab.texts(css("#printout .paper:nth-child(6)")))
  expect spacer == ["The answers start on the next sheet."]
}

test "on both sides, a maze that fails its check takes no side" {
  tab = open_tab("/")
  keep_pictures(tab, ["Cat", "Fish"])
  click_each(tab, ["Shelf", "Tick all", both_sides])
  spoil(tab, 1)
  expect_two_sided(tab, "Print two sheets", [("Maze 2", ""), ("Answer 2", "")])
}

test "the box outlasts a reload, though the ticks don't, and is the same in every tab" {
  tab = open_tab("/")
  keep_pictures(tab, ["Cat"])
  click_each(tab, ["Shelf", "Maze 1", both_sides])
  tab.reload()
  tab.click("Shelf")
  expect tab.is_checked(both_sides) and not tab.is_checked("Maze 1")
  expect tab.is_disabled("Print the booklet")
  other = open_tab("/")
  other.click("Shelf")
  expect other.is_checked(both_sides)
  other.click(both_sides)
  expect not tab.is_checked(both_sides)
}

test "the box works when nothing can be saved" {
  tab = open_tab("/")
  keep_pictures(tab, ["Cat", "Fish"])
  tab.set_storage_full(true)
  click_each(tab, ["Shelf", "Tick all", both_sides])
  expect tab.is_checked(both_sides) and tab.is_enabled("Print two sheets")
}

test "the box leaves the board's sheets, and a kept maze's own sheet, as they were" {
  tab = open_tab("/")
  keep_pictures(tab, ["Cat"])
  click_each(tab, ["Shelf", both_sides, "Print"])
  expect tab.is_enabled("Print two sheets") and marks(tab, "#printout") == ["", ""]
  click_each(tab, ["Shelf", "Tick all", "Solve Maze 1"])
  expect on_paper(tab, () => marks(tab, "#printout")) == ["Maze 1"]
}

test "the box works by keyboard, and a sheet's two sides are side by side, even on a phone" {
  tab = open_tab("/")
  tab.resize(each(320, 390, 700, 1280), 800)
  keep_pictures(tab, ["Cat"])
  click_each(tab, ["Shelf", "Tick all"])
  tab.focus("Mazes and answers")
  for key in ["tab", "space"] { tab.press(key) }
  expect tab.is_checked(both_sides) and tab.is_focused(both_sides)
  tab.press("tab")
  expect tab.is_focused("Print two sheets") and not tab.overflows_horizontally(css("html"))
  for sheet in 1..=2 {
    front = tab.bounding_box(css(".two-sides:nth-child({sheet}) > :first-child .paper"))
    back = tab.bounding_box(css(".two-sides:nth-child({sheet}) > :last-child .paper"))
    expect front.y == back.y and front.x + front.width < back.x
    expect (front.width - back.width).abs() < 1.0
  }
}

test "a maze that's kept after Tick all isn't ticked, and adds to the count once it is" {
  set_time_limit(120s)
  tab = open_tab("/")
  keep_pictures(tab, Picture.all.map(picture => picture.label))
  tab.click("Fine")
  keep_pictures(tab, ["Night sky"])
  click_each(tab, ["Shelf", "Tick all"])
  expect tab.is_enabled("Print nine sheets")

  keep_pictures(tab, ["Cat"])
  tab.click("Shelf")
  for number in 1..=7 { expect tab.is_checked("Maze {number}") }
  expect not tab.is_checked("Maze 8") and not tab.is_checked("Tick all")
  tab.click("Maze 8")
  expect tab.is_checked("Tick all") and tab.is_enabled("Print 10 sheets")
  tab.click(both_sides)
  expect tab.is_enabled("Print five sheets")
}
