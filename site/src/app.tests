import test_tabs { open_tab }
import ./reading { cells_drawn, maze_drawn }

with test_tabs

test "the answer that's drawn is the one route through the walls that are drawn" {
  tab = open_tab("/")
  answer = cells_drawn(tab, "#answer .trail")
  expect maze_drawn(tab, "#maze").solve(answer[0]) == answer
}
