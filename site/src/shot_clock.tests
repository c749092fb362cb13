import test_tabs { css, wait }
import ./playing { kick, open_match, settle, text_of }

with test_tabs

test "a player who runs out of time is tackled" {
  (code, seconds) = each(("full-concise-1", 45), ("full-unabridged-1", 25))
  tab = open_match(code)
  tab.type("Your word", "pen")
  wait(1s * (seconds - 1))
  expect text_of(tab, ".shot-clock") == "1 s"
  settle()
  expect text_of(tab, ".sentence") == "Poe is lost for words."

  // There's no hurry while defending.
  wait(5m)
  expect tab.count(css(".sentence")) == 1 and tab.count(css(".shot-clock")) == 0
}

test "a kick in the last second stands, and the next one gets the full time" {
  tab = open_match("full-concise-1")
  wait(44_500ms)
  tab.type("Your word", "money")
  tab.press("enter")
  wait(3_300ms)
  expect text_of(tab, ".sentence") == "Poe finds a teammate."
  expect text_of(tab, ".shot-clock") == "45 s"
}

test "the clock stops for a dialog, and while the tab is hidden" {
  tab = open_match("full-unabridged-1")
  wait(5s)
  tab.click("Leave the match")
  wait(1m)
  tab.click("Play on")
  tab.click("Laws of the game")
  wait(1m)
  tab.click("Back to the match")
  tab.hide()
  wait(1m)
  tab.show()
  expect text_of(tab, ".shot-clock") == "20 s"
}

test "Pocket Rovers will wait all day" {
  tab = open_match()
  wait(10m)
  kick(tab, "pencil")
  expect text_of(tab, ".sentence") == "Poe finds a teammate."
}

test "a reload doesn't win the player any time" {
  tab = open_match("full-unabridged-1")
  wait(20s)
  tab.reload()
  expect text_of(tab, ".shot-clock") == "5 s"
  settle()
  expect text_of(tab, ".sentence") == "Poe is lost for words."
}
