// Where this tab is. It's saved, since a reload that led to Draw would give the answer away.
import json { Json }
import storage
import ./keeping

pub table Screen | label: Str {
  draw           | "Draw"
  solve          | "Solve"
  print          | "Print"
  shelf          | "Shelf"
}

Screen is Json

pub type Place = screen(Screen) | kept_maze(Int)
pub Place is Json

// The screen whose tab is selected there. A kept maze is solved on Shelf.
pub fn Place.selected_screen(self) -> Screen {
  if self is :screen(shown) { shown } else { :shelf }
}

// A notice would come back at each change of screen if that couldn't be saved.
live saved = storage.slot("place", Place.screen(:draw), area: :session, shows_notice: false)

// If another tab removes the kept maze that this one is on, the shelf is shown in its place.
pub live current: Place = match @saved.value {
  :kept_maze(number) if keeping.shelf.get(number) is none => :screen(:shelf)
  else => @saved.value
}

pub fn go_to(chosen: Place) { @saved.set(chosen) }
