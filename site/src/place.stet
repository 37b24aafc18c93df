// Where this tab is. It's saved, since a reload that led to Draw would give the answer away.
import json { Json }
import storage

pub table Screen | label: Str {
  draw           | "Draw"
  solve          | "Solve"
  print          | "Print"
  shelf          | "Shelf"
}

Screen is Json

// A kept maze is solved on Shelf.
type Place = screen(Screen) | kept_maze(Int)
Place is Json

// A notice would come back at each change of screen if that couldn't be saved.
live saved = storage.slot("place", Place.screen(:draw), area: :session, shows_notice: false)

pub live screen = if @saved.value is :screen(shown) { shown } else { Screen.shelf }
pub live kept_maze: Int? = if @saved.value is :kept_maze(number) { number } else { none }

pub fn go_to(chosen: Screen) { @saved.set(:screen(chosen)) }

pub fn go_to_kept_maze(number: Int) { @saved.set(:kept_maze(number)) }
