import test_tabs { css, open_tab }
import ./playing { open_match }

with test_tabs

test "the page fits a phone, with the wind and the shot clock side by side" {
  tab = open_tab("/")
  tab.resize(360, 740)
  expect not tab.overflows_horizontally(css("html"))
  tab.click(css(".rival:nth-child(3)"))
  tab.click("Gale shootout")
  expect not tab.overflows_horizontally(css("html"))
  wind = tab.bounding_box(css(".wind-sign"))
  expect wind.x + wind.width < tab.bounding_box(css(".shot-clock")).x
}

test "nothing that's clicked or typed breaks a match" {
  set_time_limit(120s)
  open_match("full-concise-2").run_random_steps(120)
}
