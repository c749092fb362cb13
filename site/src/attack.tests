import test_tabs { css }
import ./playing { kick, open_match, stand_still, text_of }

with test_tabs

test "the coach's clue leads to an open word, and lasts for one kick" {
  tab = open_match()
  tab.click("Ask the coach (3 left)")
  expect text_of(tab, ".clue") == "pl_me" and tab.is_focused("Your word")
  kick(tab, "plume")
  expect text_of(tab, ".sentence") == "Poe finds a teammate."
  expect tab.count(css(".clue")) == 0 and tab.is_visible("Ask the coach (2 left)")
}

test "the coach answers three times in a match" {
  set_time_limit(120s)
  tab = open_match("shootout-pocket-3")
  for left in reverse 1..=3 {
    tab.click("Ask the coach ({left} left)")
    stand_still(tab, 2)
  }

  expect tab.is_disabled("Ask the coach (0 left)")
  stand_still(tab, 4)
  tab.click("Play again")
  expect not tab.is_disabled("Ask the coach (3 left)")
}

test "the tally counts different letters, up to the three that are needed" {
  (typed, tally) =
    each(("", "0 of 3"), ("noon", "1 of 3"), ("moon", "2 of 3"), ("nimble", "3 of 3"))
  tab = open_match()
  tab.type("Your word", typed)
  expect text_of(tab, ".tally") == tally
}

test "the longest word fits in the box" {
  limit = open_match().attribute("Your word", "maxlength") else panic("the box has no limit")
  expect limit.to_int() is some(room) and dictionary.words.all(word => word.size <= room)
}
