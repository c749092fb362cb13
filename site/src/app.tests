import test_tabs { css, open_tab }

test "the pitch has both teams, and four stretches are guarded" with test_tabs {
  tab = open_tab("/")
  expect tab.count(css(".player.home")) == 4 and tab.count(css(".player.away")) == 4
  expect tab.count(css(".guarded.away")) == 4
}
