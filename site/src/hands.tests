// The things that a person does on the page, for every page test to share.
import test_tabs { BrowserTab, css, open_blank_tab, open_tab, wait }
import ./reading { DrawnMaze, Spot, cells_drawn, maze_drawn }
import ./rules/code
import ./rules/design { Design }

// Opens the page as someone would who had left that design on it.
pub fn open_saved(design: Design) -> BrowserTab {
  tab = open_blank_tab()
  tab.store(:local, "design", "\"{code.encode(design)}\"")
  tab.visit("/")
  tab
}

pub fn open_cleared() -> BrowserTab {
  tab = open_tab("/")
  tab.click("Clear")
  tab
}

pub fn click_each(tab: BrowserTab, labels: [Str]) {
  for label in labels { tab.click(label) }
}

// Gives the page its print styles for as long as `look` runs.
pub fn on_paper<T>(tab: BrowserTab, look: fn() -> T) -> T {
  tab.set_printing(true)
  seen = look()
  tab.set_printing(false)
  seen
}

pub fn printed_words(tab: BrowserTab) -> Text { on_paper(tab, () => tab.screen()) }

// The field on Print, whose label includes its hint.
pub const heading_field = "Heading Don’t give the picture away!"

// Goes to Print, and types there.
pub fn type_heading(tab: BrowserTab, heading: Str) {
  tab.click("Print")
  tab.type(heading_field, heading)
}

pub fn point(tab: BrowserTab, square: Spot) {
  tab.point_at(css("#board"), F64(square.0) + 0.5, F64(square.1) + 0.5)
}

pub fn stroke(tab: BrowserTab, squares: [Spot]) {
  point(tab, squares[0])
  tab.pointer_down()
  for square in squares[1..] { point(tab, square) }
  tab.pointer_up()
}

pub fn painted(tab: BrowserTab) -> List<Spot> { cells_drawn(tab, "#board .paint") }

// Presses Keep, and returns what the page says to that, once it has been put away.
pub fn press_keep(tab: BrowserTab) -> Text {
  tab.click("Keep")
  wait(1s)
  said = tab.texts(css(".toast")).join("")
  tab.click("Dismiss")
  said.replace("×", "").trim()
}

pub fn keep_pictures(tab: BrowserTab, pictures: [Str]) {
  tab.click("Draw")
  for picture in pictures {
    tab.click(picture)
    expect press_keep(tab).starts_with("Kept")
  }
}

// Goes to the shelf, and reads the name of each maze on it.
pub fn shelved(tab: BrowserTab) -> List<Text> {
  tab.click("Shelf")
  tab.texts(css("#shelf h3"))
}

pub fn remove_maze(tab: BrowserTab, number: Int) {
  click_each(tab, ["Shelf", "Remove Maze {number}", "Remove"])
}

// The walls of a kept maze, as Solve shows them.
pub fn walls_of(tab: BrowserTab, number: Int) -> DrawnMaze {
  click_each(tab, ["Shelf", "Solve Maze {number}"])
  walls = maze_drawn(tab, "#game")
  tab.click("Back to the shelf")
  walls
}

// Gives a kept maze an exit that isn't at its door, so that it can be read but fails its check.
pub fn spoil(tab: BrowserTab, number: Int) {
  saved = tab.stored(:unsent, "shelf/{number}") else panic("it isn't kept")
  tab.store(:unsent, "shelf/{number}", saved.replace(`"exit":`, `"exit":0,"was":`))
}
