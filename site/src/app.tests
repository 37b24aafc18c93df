import test_tabs { css, open_tab }

with test_tabs

test "every screen fits a phone" {
  tab = open_tab("/")
  tab.resize(360, 740)
  for screen in ["Draw", "Solve", "Print"] {
    tab.click(screen)
    expect not tab.overflows_horizontally(css("html"))
  }
}

test "pressing things at random breaks nothing" {
  set_time_limit(120s)
  tab = open_tab("/")
  tab.run_random_steps(80)
  tab.visit("/")
  expect tab.is_visible("Your picture")
}
