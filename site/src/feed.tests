import test_tabs { css, wait }
import ./page_steps { kick, open_match, settle, text_of }

with test_tabs

test "the commentary lists the latest kick first" {
  tab = open_match()
  kick(tab, "pencil")
  tab.click("Give up the ball")
  settle()
  expect tab.texts(css(".minute")) == ["6′", "3′"]
  expect tab.texts(css(".sentence")) == ["Twain is lost for words.", "Poe finds a teammate."]
  expect tab.texts(css(".feed i"))
    == ["prolong could have gone to shorn", "mingle → pencil +560 → prolong"]
}

test "nothing is told until the ball has come down" {
  tab = open_match()
  tab.type("Your word", "nimble")
  tab.press("enter")
  wait(2s)
  expect tab.count(css(".shout")) == 0 and tab.count(css(".sentence")) == 0
  wait(1s)
  expect text_of(tab, ".shout strong") == "Intercepted!" and tab.count(css(".sentence")) == 1
  settle()
  expect tab.count(css(".shout")) == 0 and tab.count(css(".sentence")) == 1
}
