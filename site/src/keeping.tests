import random
import test_tabs { css, open_tab, role, wait }
import ./hands {
  click_each, heading_field, keep_pictures, open_saved, painted, press_keep, remove_maze, shelved,
  type_heading, walls_of,
}
import ./reading { DrawnMaze, cells_drawn, maze_drawn }
import ./rules/code
import ./rules/pictures { Picture }
import ./rules/puzzle { make }

with test_tabs

test "Keep counts up from 1, and refuses a design that's there already or has no maze" {
  tab = open_tab("/")
  expect shelved(tab) == [] and tab.has_text(css("#shelf"), "On Draw, press Keep")
  tab.click("Draw")
  (cat, first) = (painted(tab), maze_drawn(tab, "#preview"))
  expect press_keep(tab) == "Kept on the shelf as Maze 1."
  expect press_keep(tab) == "This one is already on the shelf, as Maze 1."
  tab.click("Shuffle")
  second = maze_drawn(tab, "#preview")
  expect press_keep(tab) == "Kept on the shelf as Maze 2."
  tab.click("Fine")
  third = maze_drawn(tab, "#preview")
  expect press_keep(tab) == "Kept on the shelf as Maze 3."
  tab.click("Clear")
  expect press_keep(tab) == "There’s no maze to keep, because nothing is painted."
  tab.reload()
  expect shelved(tab) == ["Maze 1", "Maze 2", "Maze 3"]
  expect tab.texts(css("#shelf .badge")) == ["Roomy", "Roomy", "Fine"]
  expect cells_drawn(tab, "#maze-3 .paint") == cat
  expect [walls_of(tab, 1), walls_of(tab, 2), walls_of(tab, 3)] == [first, second, third]
}

test "Keep is refused if the browser won't store it, and no number is used up" {
  tab = open_tab("/")
  keep_pictures(tab, ["Cat"])
  tab.click("Fish")
  tab.set_storage_full(true)
  expect press_keep(tab) == "It wasn’t kept, because this browser wouldn’t store it."
  expect shelved(tab) == ["Maze 1"]
  tab.set_storage_full(false)
  tab.click("Draw")
  expect press_keep(tab) == "Kept on the shelf as Maze 2."
}

test "two tabs show the same shelf, without a reload" {
  (first, second) = (open_tab("/"), open_tab("/"))
  cat = painted(first)
  expect press_keep(first) == "Kept on the shelf as Maze 1."
  first.click("Shelf")
  second.click("Fish")
  fish = painted(second)
  expect press_keep(second) == "Kept on the shelf as Maze 2."
  for tab in [first, second] {
    expect shelved(tab) == ["Maze 1", "Maze 2"]
    expect cells_drawn(tab, "#maze-1 .paint") == cat and cells_drawn(tab, "#maze-2 .paint") == fish
  }
}

// What's saved when that picture is the first to be kept.
fn saved_as_first(picture: Str) -> Text? {
  tab = open_tab("/", browser: "elsewhere")
  keep_pictures(tab, [picture])
  tab.stored(:unsent, "shelf/1")
}

test "a tab that slept through another's Keep doesn't undo it" {
  fish = saved_as_first("Fish")
  tab = open_tab("/")
  tab.store(:unsent, "shelf/1", fish, is_heard: false)
  expect press_keep(tab) == "Kept on the shelf as Maze 2."
  expect tab.stored(:unsent, "shelf/1") == fish
}

test "if another tab takes the same number at the same moment, this one takes the next" {
  fish = saved_as_first("Fish")
  tab = open_tab("/")
  cat = painted(tab)
  tab.click("Keep")
  tab.store(:unsent, "shelf/1", fish)
  wait(1s)
  expect tab.count(css(".toast")) == 1 and tab.has_text(css(".toast"), "as Maze 2.")
  expect shelved(tab) == ["Maze 1", "Maze 2"] and cells_drawn(tab, "#maze-2 .paint") == cat
  expect tab.stored(:unsent, "shelf/1") == fish
}

test "an entry that can't be read is reported and left alone, and the others work" {
  unreadable = each("", "\{", `{"design":"AgMDARAAAAA","plan":{"turns":"","exit":0},"heading":""}`)
  tab = open_tab("/")
  tab.store(:unsent, "shelf/1", saved_as_first("Fish"))
  tab.store(:unsent, "shelf/2", unreadable)
  tab.reload()
  expect press_keep(tab) == "Kept on the shelf as Maze 3."
  expect shelved(tab) == ["Maze 1", "Maze 3"]
  expect tab.has_text(css("#maze-2 [role=alert]"), "Maze 2 can’t be read.")
  expect tab.stored(:unsent, "shelf/2") == unreadable
}

test "someone who follows a link sees no shelf, even in her browser" {
  tab = open_tab("/")
  keep_pictures(tab, ["Cat"])
  expect tab.screen().contains("Shelf") and tab.screen().contains("Keep")
  tab.visit("/?maze={code.encode(Picture.cat.design())}")
  expect tab.is_visible(css("#game"))
  expect not tab.screen().contains("Shelf") and not tab.screen().contains("Keep")
}

test "Remove asks first, and a removed maze's number isn't used again" {
  tab = open_tab("/")
  keep_pictures(tab, ["Cat", "Fish", "Rocket"])
  click_each(tab, ["Shelf", "Remove Maze 3"])
  expect tab.has_text(role(:dialog), "Remove Maze 3?")
  tab.click("Cancel")
  expect shelved(tab) == ["Maze 1", "Maze 2", "Maze 3"]
  remove_maze(tab, 3)
  expect shelved(tab) == ["Maze 1", "Maze 2"]
  tab.reload()
  keep_pictures(tab, ["Rocket"])
  expect shelved(tab) == ["Maze 1", "Maze 2", "Maze 4"]
}

test "a maze can be removed when the browser's storage is full" {
  tab = open_tab("/")
  keep_pictures(tab, ["Cat", "Fish"])
  tab.set_storage_full(true)
  remove_maze(tab, 2)
  expect shelved(tab) == ["Maze 1"]
  tab.set_storage_full(false)
  keep_pictures(tab, ["Fish"])
  expect shelved(tab) == ["Maze 1", "Maze 3"]
}

test "an entry that can't be read can be removed, and its number stays used" {
  tab = open_tab("/")
  tab.store(:unsent, "shelf/1", "nonsense")
  remove_maze(tab, 1)
  expect tab.has_text(css("#shelf"), "Your shelf is empty.")
  keep_pictures(tab, ["Cat"])
  expect shelved(tab) == ["Maze 2"]
}

test "a maze is kept with the present heading, and then has its own" {
  (tab, other) = (open_tab("/"), open_tab("/"))
  type_heading(tab, "For Mia")
  keep_pictures(tab, ["Cat", "Fish"])
  tab.click("Shelf")
  tab.type("Heading of Maze 2", "For Saturday ")
  tab.click("Print")
  expect tab.value(heading_field) == "For Mia"
  tab.type(heading_field, "For Tom")
  tab.reload()
  for each_tab in [tab, other] {
    each_tab.click("Shelf")
    expect each_tab.value("Heading of Maze 1") == "For Mia"
    expect each_tab.value("Heading of Maze 2") == "For Saturday "
  }
}

test "a heading that can't be stored says so, and the field shows what is stored" {
  tab = open_tab("/")
  keep_pictures(tab, ["Cat"])
  tab.click("Shelf")
  tab.set_storage_full(true)
  tab.type("Heading of Maze 1", "For Mia")
  expect tab.texts(css("#maze-1 [role=alert]")) == ["This browser wouldn’t store the new heading."]
  expect tab.value("Heading of Maze 1") == ""
}

test "typing a heading doesn't write over what another tab has just saved there" {
  newer = each(none, some(`{"version":2}`))
  tab = open_tab("/")
  keep_pictures(tab, ["Cat"])
  tab.click("Shelf")
  tab.store(:unsent, "shelf/1", newer, is_heard: false)
  tab.type("Heading of Maze 1", "F")
  expect tab.stored(:unsent, "shelf/1") == newer and shelved(tab) == []
}

// It's saved as if an older generator had given the cat the maze that another shuffle gives today.
test "a kept maze keeps its walls, even if its design would now be given others" {
  var shuffled = Picture.cat.design()
  shuffled.seed = 1
  tab = open_saved(shuffled)
  walls = maze_drawn(tab, "#preview")
  kept = Kept { design: Picture.cat.design(), plan: Plan.of(make(shuffled)), heading: "" }
  tab.store(:unsent, "shelf/1", kept.write())
  expect walls_of(tab, 1) == walls
  tab.click("Tick all")
  expect maze_drawn(tab, "#printout .question") == walls
}

data Modeled { number: Int, picture: Text, walls: DrawnMaze, heading: Text }

test "whatever two tabs do in turn, each number keeps its maze until it's removed" {
  set_time_limit(120s)
  var rng = random.new(each(0..3))
  tabs = [open_tab("/"), open_tab("/")]
  var model = List<Modeled>(), last_number = 0
  for step in 0..30 {
    tab = tabs[rng.below(2)]
    at = rng.below(max(model.size, 1))
    match if model.is_empty() { 0 } else { rng.below(6) } {
      0..=2 => {
        picture = Picture.all[rng.below(6)].label
        click_each(tab, ["Draw", picture])
        said = press_keep(tab)
        if model.first_where(maze => maze.picture == picture) is some(maze) {
          expect said == "This one is already on the shelf, as Maze {maze.number}."
        } else {
          last_number += 1
          expect said == "Kept on the shelf as Maze {last_number}."
          walls = maze_drawn(tab, "#preview")
          model.push(Modeled { number: last_number, picture, walls, heading: "" })
        }
      }
      3 => remove_maze(tab, model.remove(at).number)
      4 => {
        model[at].heading = "Day {step}"
        tab.click("Shelf")
        tab.type("Heading of Maze {model[at].number}", model[at].heading)
      }
      else => tab.reload()
    }
  }

  for tab in tabs {
    expect shelved(tab) == model.map(maze => "Maze {maze.number}")
    for maze in model {
      expect walls_of(tab, maze.number) == maze.walls
      expect tab.value("Heading of Maze {maze.number}") == maze.heading
    }
  }
}
