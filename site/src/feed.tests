import test_tabs { css, wait }
import ./page_steps { kick, open_match, settle, stand_still, start_kick, text_of }

with test_tabs

test "the commentary lists the latest kick first" {
  tab = open_match()
  kick(tab, "pencil")
  stand_still(tab, 1)
  expect tab.texts(css(".minute")) == ["6′", "3′"]
  expect tab.texts(css(".sentence")) == ["Twain is lost for words.", "Poe finds a teammate."]
  expect tab.texts(css(".feed i"))
    == ["prolong could have gone to shorn", "mingle → pencil +560 → prolong"]
}

test "nothing is told until the ball has come down" {
  tab = open_match()
  start_kick(tab, "nimble")
  wait(2s)
  expect tab.count(css(".shout")) == 0 and tab.count(css(".sentence")) == 0
  wait(1s)
  expect text_of(tab, ".shout strong") == "Intercepted!" and tab.count(css(".sentence")) == 1
  settle()
  expect tab.count(css(".shout")) == 0 and tab.count(css(".sentence")) == 1
}
