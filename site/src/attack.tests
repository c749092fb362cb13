import test_tabs { css }
import ./page_steps { ball_word, kick, open_match, stand_still, text_of }
import ./vocabulary

with test_tabs

test "the coach's clue leads to an open word, and lasts for one kick" {
  tab = open_match()
  tab.click("Ask the coach (3 left)")
  expect text_of(tab, ".clue") == "pl_me" and tab.is_focused("Your word")
  kick(tab, "plume")
  expect text_of(tab, ".sentence") == "Poe finds a teammate."
  expect tab.count(css(".clue")) == 0 and tab.is_visible("Ask the coach (2 left)")
}

test "the coach answers three times in a match" {
  set_time_limit(120s)
  tab = open_match("shootout-pocket-3")
  for left in reverse 1..=3 {
    tab.click("Ask the coach ({left} left)")
    stand_still(tab, 2)
  }

  expect tab.is_disabled("Ask the coach (0 left)")
  stand_still(tab, 4)
  tab.click("Play again")
  expect not tab.is_disabled("Ask the coach (3 left)")
}

test "the tally counts different letters, up to the three that are needed" {
  (typed, tally) =
    each(("", "0 of 3"), ("noon", "1 of 3"), ("moon", "2 of 3"), ("nimble", "3 of 3"))
  tab = open_match()
  tab.type("Your word", typed)
  expect text_of(tab, ".tally") == tally
}

test "a letter that the ball's word repeats lights only its first tile" {
  tab = open_match()
  kick(tab, "pencil")
  tab.type("Your word", "spoon")
  expect ball_word(tab) == "prolong" and text_of(tab, ".tally") == "3 of 3"
  expect tab.texts(css(".tiles .lit")) == ["p", "o", "n"]
  expect text_of(tab, ".tiles .lit:nth-child(3)") == "o"
  expect tab.texts(css(".tiles .repeat")) == ["o"]
  expect text_of(tab, ".tiles .repeat:nth-child(5)") == "o"
}

test "the longest word fits in the box" {
  limit = open_match().attribute("Your word", "maxlength") else panic("the box has no limit")
  expect limit.to_int() is some(room)
    and (dictionary.words + vocabulary.extras).all(word => word.size <= room)
}

test "in a shootout, a word that falls short is a mistake, in the open or at a defender" {
  (typed, tone, said) = each(
    ("cabinet", "bad", "Falls 929 entries short, on “unplug”."),
    ("dart", "bad", "Falls 4 entries short, on “zoology”."),
    ("database", "goal", "That’s over the line. Shoot!"),
    ("banish", "bad", "Careful! That blows into your own goal."),
  )
  tab = open_match("shootout-pocket-1")
  expect ball_word(tab) == "banister" and text_of(tab, ".wind-sign b") == "+9,973"
  tab.type("Your word", typed)
  expect text_of(tab, ".{tone}-advice") == said
  expect tab.count(css(".preview.unsafe")) == if tone == "bad" { 1 } else { 0 }
}
