import random
import test_tabs { BrowserTab, css, open_tab }
import ./hands { click_each, heading_field, keep_pictures }
import ./reading { Spot, trail }
import ./rules/code
import ./rules/pictures { Picture }

with test_tabs

test "every screen fits a phone" {
  tab = open_tab("/")
  tab.resize(360, 740)
  keep_pictures(tab, ["Cat", "Fish"])
  for screen in ["Draw", "Solve", "Print", "Shelf", "Tick all", "Solve Maze 2"] {
    tab.click(screen)
    expect not tab.overflows_horizontally(css("html, [role=tablist], .panel"))
  }
}

test "pressing things at random breaks nothing" {
  set_time_limit(120s)
  tab = open_tab("/")
  tab.run_random_steps(80)
  tab.visit("/")
  tab.click("Draw")
  expect tab.is_visible("Your picture")
}

test "pressing things at random on the shelf breaks nothing" {
  set_time_limit(120s)
  tab = open_tab("/")
  keep_pictures(tab, ["Cat", "Fish", "Rocket"])
  click_each(tab, ["Shelf", "Tick all"])
  tab.run_random_steps(40)
  tab.visit("/")
  tab.click("Draw")
  expect tab.is_visible("Your picture")
}

// The link is to the very design that the maker has as her own cat.
type Game = own_cat | own_fish | linked_cat
type Deed = nothing | hint | start_over | type_heading

test "each maze's trail, and the heading, are as they were left each time the page loads" {
  set_time_limit(120s)
  var visits = Game.all.flat_map(game => Deed.all.map(deed => (game, deed)))
  var rng = random.new(each(0..4))
  rng.shuffle(edit visits)
  tab = open_tab("/")
  var hints = Map<Game, Int>(), heading = "What’s hiding in this maze?"
  for i, (game, deed) in visits + visits {
    if game == :linked_cat {
      tab.visit("/?maze={code.encode(Picture.cat.design())}")
    } else {
      tab.visit("/")
      click_each(tab, ["Draw", if game == :own_cat { "Cat" } else { "Fish" }, "Print"])

      expect tab.texts(css(".print-preview .question h3")) == [heading]
      if deed == :type_heading {
        heading = "For Mia {i}"
        tab.type(heading_field, heading)
      }

      tab.click("Solve")
    }

    edit taken = hints.get_or_insert(game, 0)
    expect trail(tab).size == 1 + 12 * taken
    if deed == :hint {
      tab.click("Hint")
      taken += 1
    } else if deed == :start_over and taken > 0 {
      tab.click("Start over")
      taken = 0
    }
  }
}

test "a reload on Solve keeps the screen and the trail, and the arrow keys go on from there" {
  tab = open_tab("/")
  click_each(tab, ["Solve", "Hint", "Hint", "Hint"])
  traced = trail(tab)
  tab.reload()
  expect tab.count(css("#board, #preview")) == 0 and trail(tab) == traced
  expect tab.is_focused(css("#game"))
  tab.click("Draw")
  tab.reload()
  expect tab.is_visible("Your picture")
}

// The ways to each screen, from any of the maker's.
table Walk        | clicks: List<Text> {
  draw            | ["Draw"]
  solve           | ["Solve"]
  hint            | ["Solve", "Hint"]
  print           | ["Print"]
  shelf           | ["Shelf"]
  kept_maze_hint  | ["Shelf", "Solve Maze 1", "Hint"]
  kept_maze       | ["Shelf", "Solve Maze 2"]
  back_to_shelf   | ["Shelf", "Solve Maze 2", "Back to the shelf"]
  open_kept_maze  | ["Shelf", "Open Maze 1"]
  paint_a_picture | ["Draw", "Clear", "Solve", "Paint a picture", "Fish"]
}

// All that a tab shows and would print, with the trail in its maze.
fn view_of(tab: BrowserTab) -> (Text, Int, List<Spot>) {
  traced = if tab.count(css("#game")) > 0 { trail(tab) } else { [] }
  (tab.texts(css("main :is(h2, h3)")).join(", "), tab.count(css("#printout .paper")), traced)
}

test "wherever two tabs have gone, a reload changes neither's screen, and never passes by Draw" {
  set_time_limit(120s)
  var steps = Walk.all.flat_map(walk => [(0, walk), (1, walk)])
  var rng = random.new(each(0..2))
  rng.shuffle(edit steps)
  tabs = [open_tab("/"), open_tab("/")]
  keep_pictures(tabs[0], ["Cat", "Fish"])
  for (moved, walk) in steps {
    click_each(tabs[moved], walk.clicks)
    for tab in tabs {
      (before, was_drawing) = (view_of(tab), tab.is_visible("Your picture"))
      always(() => was_drawing or tab.count(css("#board, #preview")) == 0, () => tab.reload())
      expect view_of(tab) == before
    }
  }
}

test "a new tab and Make your own start on Draw, wherever she was before" {
  tab = open_tab("/")
  keep_pictures(tab, ["Cat", "Fish"])
  click_each(tab, each(Walk.solve, Walk.print, Walk.shelf, Walk.kept_maze_hint).clicks)
  expect open_tab("/").is_visible("Your picture")
  tab.visit("/?maze={code.encode(Picture.rocket.design())}")
  tab.reload()
  tab.click("Make your own")
  expect tab.is_visible("Your picture")
  tab.reload()
  expect tab.is_visible("Your picture")
}
