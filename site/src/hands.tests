// The things that a person does on the drawing board.
import test_tabs { BrowserTab, css, open_blank_tab, open_tab }
import ./reading { Spot, cells_drawn }
import ./rules/code
import ./rules/design { Design }

// Opens the page as someone would who had left that design on it.
pub fn open_saved(design: Design) -> BrowserTab {
  tab = open_blank_tab()
  tab.store(:local, "design", "\"{code.encode(design)}\"")
  tab.visit("/")
  tab
}

pub fn open_cleared() -> BrowserTab {
  tab = open_tab("/")
  tab.click("Clear")
  tab
}

pub fn point(tab: BrowserTab, square: Spot) {
  tab.point_at(css("#board"), F64(square.0) + 0.5, F64(square.1) + 0.5)
}

pub fn stroke(tab: BrowserTab, squares: [Spot]) {
  point(tab, squares[0])
  tab.pointer_down()
  for square in squares[1..] { point(tab, square) }
  tab.pointer_up()
}

pub fn painted(tab: BrowserTab) -> List<Spot> { cells_drawn(tab, "#board .paint") }
