import test_tabs { open_tab, open_blank_tab }
import ./hands { click_each, painted, stroke }
import ./reading { cells_drawn, door_drawn, maze_drawn }

with test_tabs

test "the very same maze is there after a reload, and what was undone stays undone" {
  tab = open_tab("/")
  click_each(tab, ["Rocket", "Fine", "Shuffle"])
  maze = maze_drawn(tab, "#preview")
  click_each(tab, ["Clear", "Undo"])
  tab.reload()
  expect maze_drawn(tab, "#preview") == maze
}

test "two tabs show the same design, and one can't undo the other's work" {
  (first, second) = (open_tab("/"), open_tab("/"))
  first.click("Rocket")
  rocket = painted(first)
  expect painted(second) == rocket
  second.click("Fish")
  expect painted(first) != rocket and painted(first) == painted(second)
  expect first.is_disabled("Undo")
}

test "a saved design that can't be read gives the first picture" {
  cat = painted(open_tab("/", browser: "new"))
  tab = open_blank_tab()
  tab.store(:local, "design", `"nonsense"`)
  tab.visit("/")
  expect painted(tab) == cat
}

// A later version of the page may have saved it, and that version could still read it.
test "a saved design that can't be read is set aside, and not written over" {
  unreadable = each(`"AgMDARAAAAA"`, `{"version":2}`)
  tab = open_blank_tab()
  tab.store(:local, "design", unreadable)
  tab.visit("/")
  tab.click("Shuffle")
  expect tab.stored(:local, "design.unread") == unreadable
}

test "drawing goes on when nothing can be saved" {
  tab = open_tab("/")
  tab.set_storage_full(true)
  tab.click("Clear")
  expect painted(tab) == []
}

test "clearing keeps the detail, and what's redone is saved" {
  tab = open_tab("/")
  click_each(tab, ["Fine", "Clear", "Undo", "Redo"])
  tab.reload()
  expect painted(tab) == []
  tab.click("Cat")
  expect maze_drawn(tab, "#preview").side == 80
}

test "Clear takes the brushing but leaves the detail and the doors, and a picture brings its own doors" {
  tab = open_tab("/")
  click_each(tab, ["Rocket", "Fine", "Harder"])
  (entrance, exit) = (door_drawn(tab, ".door.entrance"), door_drawn(tab, ".door.exit"))
  expect entrance.1 == 19 and exit.1 == 0
  stroke(tab, [(3, 3)])
  expect cells_drawn(tab, "#board .hard") != []
  tab.click("Clear")
  expect cells_drawn(tab, "#board .hard") == [] and tab.attribute("Fine", "aria-pressed") == "true"
  expect door_drawn(tab, ".door.entrance") == entrance and door_drawn(tab, ".door.exit") == exit

  tab.click("Cat")
  expect door_drawn(tab, ".door.entrance").0 == 0 and door_drawn(tab, ".door.exit").0 == 19
  expect cells_drawn(tab, "#preview .trail").size == 2142
  tab.click("Roomy")
  expect cells_drawn(tab, "#preview .trail").size == 544
}
