import test_tabs { css, open_tab, role }
import ./hands { click_each, painted, press_keep, shelved }
import ./rules/code
import ./rules/pictures { Picture }

// The fish gets a maze with one corner walled off, and the rocket gets a sound one that draws a
// cat.
type FaultyBuilder {}

FaultyBuilder is Builder {
  fn propose(self, design_code: Str) -> Proposal {
    design = code.decode(design_code) else panic("it isn't a design")
    var proposal =
      puzzle.propose(if design == Picture.rocket.design() { Picture.cat.design() } else { design })
    if design == Picture.fish.design() { proposal.tree.parents[0] = 0 }
    proposal
  }
}

with test_tabs, Builder = FaultyBuilder {}

const apology = "This maze didn’t come out right."

test "a maze that fails its check is reported, and isn't shown, solved or printed" {
  tab = open_tab("/")
  expect tab.count(css(".maze")) == 3 and tab.count(css(".detours")) == 1
  tab.click(each("Fish", "Rocket"))
  for screen in ["Draw", "Solve", "Print"] {
    tab.click(screen)
    expect tab.has_text(css("main [role=alert]"), apology)
    expect tab.count(css(".maze, .detours, #printout")) == 0
  }

  tab.click("Back to the picture")
  expect tab.is_visible(css("#board"))
}

test "a design whose maze fails can be undone" {
  tab = open_tab("/")
  cat = painted(tab)
  click_each(tab, ["Rocket", "Undo"])
  expect painted(tab) == cat and tab.is_visible(css("#preview"))
  expect not tab.has_text(css("main"), apology)
  tab.reload()
  expect painted(tab) == cat
}

test "it's still there after a reload, and can then be cleared, shuffled or replaced" {
  tab = open_tab("/")
  tab.click("Rocket")
  rocket = painted(tab)
  tab.reload()
  expect painted(tab) == rocket and tab.has_text(css("main"), apology)
  way_out = each("Clear", "Shuffle", "Cat")
  tab.click(way_out)
  expect not tab.has_text(css("main"), apology)
  expect tab.is_visible(css("#preview")) == (way_out != "Clear")
}

test "a link whose maze fails shows none" {
  tab = open_tab("/?maze={code.encode(Picture.rocket.design())}")
  expect tab.has_text(role(:alert), "This link has no maze in it.") and tab.count(css(".maze")) == 0
}

test "a design whose maze fails can't be kept" {
  tab = open_tab("/")
  tab.click(each("Fish", "Rocket"))
  expect press_keep(tab) == "There’s no maze to keep, because this one didn’t come out right."
  expect shelved(tab) == []
}
