import test_tabs { BrowserTab, css, open_tab, wait }
import ./hands { click_each, keep_pictures, on_paper, printed_words, type_heading }
import ./reading { cells_drawn, maze_drawn }
import ./rules/code
import ./rules/pictures { Picture }

with test_tabs

fn printed_headings(tab: BrowserTab) -> List<Text> {
  on_paper(tab, () => tab.texts(css("h1, h2, h3")))
}

test "the paper has the maze from the preview, unmarked, then its answer, and nothing else" {
  tab = open_tab("/")
  tab.click("Fish")
  (maze, answer) = (maze_drawn(tab, "#preview"), cells_drawn(tab, "#preview .trail"))
  tab.type("How much of the answer to show", "30")
  expect tab.texts(css("h1, h3")) == ["Hidden Picture Maze"]
  expect printed_headings(tab) == ["What’s hiding in this maze?", "The answer"]
  on_paper(tab, () => {
    expect maze_drawn(tab, "#printout .question") == maze
    expect cells_drawn(tab, "#printout .question .trail") == []
    expect cells_drawn(tab, "#printout .question .picture") == []
    expect maze_drawn(tab, "#printout .answer") == maze
    expect cells_drawn(tab, "#printout .answer .trail") == answer
  })
}

test "the heading and the choice of sheets reach the paper" {
  tab = open_tab("/")
  type_heading(tab, " For Mia ")
  expect tab.texts(css(".print-preview h3")) == ["For Mia", "The answer"]
  tab.click("Just the answer")
  expect tab.texts(css(".print-preview h3")) == ["The answer"]
  tab.click("Just the maze")
  tab.click("Print one sheet")
  expect printed_headings(tab) == ["For Mia"]
}

test "the heading is still there after a reload" {
  tab = open_tab("/")
  type_heading(tab, "For Mia")
  tab.reload()
  tab.click("Print")
  expect tab.texts(css(".print-preview h3")) == ["For Mia", "The answer"]
}

test "a heading can be typed when nothing can be saved" {
  tab = open_tab("/")
  tab.set_storage_full(true)
  type_heading(tab, "For Mia")
  expect tab.texts(css(".print-preview h3")) == ["For Mia", "The answer"]
}

test "the help isn't printed over the maze" {
  tab = open_tab("/")
  tab.click("Help")
  expect tab.is_visible("How it works")
  expect printed_headings(tab) == ["What’s hiding in this maze?", "The answer"]
}

type Overlay = help | tooltip | toast | notice

test "whatever is open over the page, the paper has only the sheets on it" {
  tab = open_tab("/")
  before = printed_words(tab)
  words = match each(Overlay.tooltip, Overlay.toast, Overlay.notice, Overlay.help) {
    :tooltip => {
      tab.hover("Shuffle")
      wait(2s)
      "Another maze of the same picture"
    }
    :toast => {
      click_each(tab, ["Solve", "Copy a link to this maze"])
      "Link copied."
    }
    :notice => {
      tab.set_storage_full(true)
      tab.click("Shuffle")
      "couldn't be saved"
    }
    :help => {
      click_each(tab, ["Print", "Help"])
      "Keys for drawing"
    }
  }

  expect tab.screen().contains(words)
  expect printed_words(tab) == before
}

test "wherever a kept maze is printed, its number is apart from the sentence, and takes no room" {
  tab = open_tab("/")
  type_heading(tab, "W".repeat(each(0, 60)))
  keep_pictures(tab, ["Cat"])
  unnumbered = on_paper(tab, () => tab.bounding_box(css("#printout .question .maze")))
  tab.click("Shelf")
  for step in ["Tick all", "Both sides of the paper", "Solve Maze 1"] {
    tab.click(step)
    on_paper(tab, () => {
      expect tab.bounding_box(css("#printout .question .maze")) == unnumbered
      expect tab.texts(css("#printout .question :is(.mark, .guess)")) == ["Maze 1", "I found"]
      mark = tab.bounding_box(css("#printout .question .mark"))
      guess = tab.bounding_box(css("#printout .guess"))
      expect guess.x - (mark.x + mark.width) > unnumbered.width / 10.0
    })
  }
}

const one_sided_advice = "Choose one-sided printing in the printer’s own dialog, or an answer may come out on the back of a maze."

test "on Print, the maze with its answer asks for one-sided printing, whatever the booklet's box says" {
  tab = open_tab("/")
  keep_pictures(tab, ["Cat"])
  if each(false, true) { click_each(tab, ["Shelf", "Both sides of the paper"]) }

  tab.click("Print")
  for choice in ["Just the maze", "Just the answer"] {
    tab.click("The maze and its answer")
    expect tab.is_visible(one_sided_advice)
    tab.click(choice)
    expect not tab.screen().contains("-sided")
  }
}

test "a booklet with its answers asks for one-sided printing until the box is on, but not on paper" {
  tab = open_tab("/")
  keep_pictures(tab, ["Cat"])
  click_each(tab, ["Shelf", "Maze 1"])
  expect tab.is_visible(one_sided_advice)
  expect on_paper(tab, () => tab.count(css("#printout .paper"))) == 2
  expect not printed_words(tab).contains("-sided")
  tab.click("Just the mazes")
  expect not tab.screen().contains("-sided")
  click_each(tab, ["Mazes and answers", "Both sides of the paper"])
  expect tab.screen().contains("two-sided") and not tab.screen().contains("one-sided")
}

// Sets the printer as the screen says. If it says nothing, the printer may have been left either
// way.
fn expect_safe_to_print(tab: BrowserTab) {
  said = tab.screen()
  counted = tab.texts(css("main form button:enabled")).first()
  (is_one_sided, is_two_sided) = (said.contains("one-sided"), said.contains("two-sided"))
  is_advised = is_one_sided or is_two_sided
  if counted is none and not is_advised { return }
  expect not (is_one_sided and is_two_sided)

  printed = List.filled_by(
    tab.count(css("#printout .paper")),
    i => tab.attribute(css("#printout .paper:nth-child({i + 1})"), "class") else "",
  )
  sheets = printed.chunks(if is_one_sided { 1 } else { 2 }).map(sides => sides.join(" "))
  expect not sheets.any(sheet => sheet.contains("question") and sheet.contains("answer"))
  if is_advised and counted is some(label) {
    expect label.starts_with("Print {["one", "two", "three", "four"][sheets.size - 1]} sheet")
  }
}

test "with the printer set as the page says, no sheet has a maze and an answer, and they're counted" {
  set_time_limit(120s)
  tab = open_tab("/")
  keep_pictures(tab, ["Cat", "Fish", "Rocket"])
  tab.click("Shelf")
  if each(false, true) { tab.click("Both sides of the paper") }
  for ticked in 0..=3 {
    if ticked > 0 { tab.click("Maze {ticked}") }
    for choice in Pages.all {
      tab.click(choice.booklet_label)
      expect_safe_to_print(tab)
    }
  }

  tab.click("Print")
  for choice in Pages.all {
    tab.click(choice.label)
    expect_safe_to_print(tab)
  }
}

test "Print and the booklet each have their own choice of what to print, until a reload" {
  tab = open_tab("/")
  keep_pictures(tab, ["Cat"])
  click_each(tab, ["Print", "Just the answer", "Shelf", "Maze 1"])
  expect tab.is_checked("Mazes and answers") and tab.is_enabled("Print two sheets")
  click_each(tab, ["Just the mazes", "Print"])
  expect tab.is_checked("Just the answer") and tab.is_enabled("Print one sheet")
  tab.click("Draw")
  expect printed_headings(tab) == ["The answer"]

  tab.reload()
  tab.click("Print")
  expect tab.is_checked("The maze and its answer") and tab.is_enabled("Print two sheets")
  tab.click("Shelf")
  expect tab.is_checked("Mazes and answers")
}

test "a kept maze's heading is trimmed, a blank one is the usual one, and a link has the usual one" {
  usual = "What’s hiding in this maze?"
  tab = open_tab("/")
  type_heading(tab, "  For Mia  ")
  keep_pictures(tab, ["Cat", "Fish"])
  tab.click("Shelf")
  tab.type("Heading of Maze 2", "   ")
  tab.click("Tick all")
  expect printed_headings(tab) == ["For Mia", usual, "The answers"]
  tab.click("Solve Maze 1")
  expect printed_headings(tab) == ["For Mia"]
  click_each(tab, ["Shelf", "Solve Maze 2"])
  expect printed_headings(tab) == [usual]

  tab.visit("/?maze={code.encode(Picture.fish.design())}")
  expect printed_headings(tab) == [usual]
  expect tab.count(css("#printout .paper")) == 1 and tab.count(css(".mark")) == 0
}
