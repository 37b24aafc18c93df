import test_tabs { BrowserTab, css, open_tab, role }
import ./hands { click_each, on_paper, painted }
import ./reading { cells_drawn, maze_drawn, trail }

with test_tabs

// Copies the link, and returns it without its host.
fn copy_link(tab: BrowserTab) -> Text {
  tab.click("Solve")
  tab.click("Copy a link to this maze")
  link = tab.copied() else panic("nothing was copied")
  expect link.starts_with("http")
  "/?{link.cut('?').1 else ""}"
}

test "a link opens the same maze unsolved, and leaves the friend's own design alone" {
  maker = open_tab("/")
  click_each(maker, ["Dinosaur", "Shuffle"])
  maze = maze_drawn(maker, "#preview")

  friend = open_tab("/", browser: "friend")
  friend.click("Umbrella")
  umbrella = painted(friend)
  friend.visit(copy_link(maker))
  expect maze_drawn(friend, "#game") == maze and trail(friend).size == 1
  expect friend.count(css("#board, .answer")) == 0 and friend.count(css(".question")) == 1
  friend.press("right")
  expect trail(friend).size > 1
  friend.click("Make your own")
  expect painted(friend) == umbrella
}

test "a friend who prints gets the bare maze, even after solving some of it" {
  tab = open_tab(copy_link(open_tab("/")), browser: "friend")
  tab.click("Hint")
  expect tab.is_visible(css("#game"))
  on_paper(tab, () => {
    expect tab.count(css("#printout .paper")) == 1 and not tab.is_visible(css("#game"))
    expect cells_drawn(tab, "#printout .trail") == []
      and cells_drawn(tab, "#printout .picture") == []
  })
}

test "a link that's cut short says so" {
  link = copy_link(open_tab("/"))
  tab = open_tab(link.first_bytes(link.size - 4))
  expect tab.has_text(role(:alert), "It may have been cut short")
}
