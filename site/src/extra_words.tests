// The player's kicks to extra words, on the page. The lanes that count them are in openings.tests,
// and the rivals' are in rivals.tests.
import test_tabs { css, wait }
import ./page_steps {
  advice_on, ball_word, kick, open_match, settle, stand_still, start_kick, text_of,
}

with test_tabs

test "the advice for an extra word says where it counts from, and goes on as usual" {
  (typed, said) = each(
    ("pencils", "Counts from “pencil”. Lands in the open on “prolong”, 1,679 forward."),
    ("performance", "Counts from “perform”. Lands in the open on “prospect”, 1,710 forward."),
    ("perform", "“perform” shares 2 letters with “mingle”, and needs 3."),
    ("nests", "Counts from “nestle”. “nests” shares 2 letters with “mingle”, and needs 3."),
    ("playing", "Counts from “playhouse”. Lands on “ragged”, where Johnson is waiting."),
    ("millions", "Counts from “million”. Lands in the open on “lily”, 572 back."),
    ("mingled", "Counts from “mingle”. The ball is already on “mingle”."),
  )
  expect advice_on(open_match(), typed) == said
}

test "an extra word is refused though its entry is legal, and that leaves the match as it was" {
  tab = open_match()
  expect advice_on(tab, "nestle").starts_with("Lands ")
  tab.type("Your word", each("nests", "mingled"))
  before = (tab.screen(), tab.stored(:session, "match"))
  tab.click("Kick")
  settle()
  expect (tab.screen(), tab.stored(:session, "match")) == before
}

test "an extra word's range is reckoned from its entry" {
  (typed, said) = each(
    ("dearest", "Counts from “dear”. That’s over the line. Shoot!"),
    ("deaths", "Counts from “death”. “deaths” is 3 entries out of range."),
    ("conversation", "Counts from “converge”. Falls 318 entries short, on “wick”."),
  )
  expect advice_on(open_match("shootout-pocket-1"), typed) == said
}

test "real words are known on any turn, and made-up ones aren't" {
  tab = open_match(each("full-pocket-1", "shootout-concise-2"))
  for word in """
    development interesting responsibility mathematics eventually brighter hurried boxes potatoes
    stopped
    """.words() {
    expect advice_on(tab, word).starts_with("Counts from")
  }

  expect advice_on(tab, "responsibil") == "Keep typing…"
  for word in ["childs", "runned", "happying", "boxs", "hurryed", "zzzz"] {
    expect advice_on(tab, word) == "That isn’t in this dictionary."
  }
}

test "toward A, an extra word still counts from the entry before it" {
  set_time_limit(120s)
  tab = open_match("full-pocket-1", is_muted: true)
  stand_still(tab, 31)
  expect ball_word(tab) == "wording" and text_of(tab, ".wind-sign b") == "+10,549"
  expect advice_on(tab, "thinking") == "Counts from “thinker”. Falls 2 entries short, on “aback”."
  expect advice_on(tab, "televisions")
    == "Counts from “television”. “televisions” is 2 entries out of range."
  expect advice_on(tab, "teller") == "“teller” shares 1 letter with “wording”, and needs 3."
  expect advice_on(tab, "telling") == "Counts from “teller”. That’s over the line. Shoot!"
  kick(tab, "telling")
  expect text_of(tab, ".curtain strong") == "You lose" and text_of(tab, ".score") == "1 – 4"
}

test "the pitch shows an extra word as it was typed, until the wind takes the ball" {
  tab = open_match()
  tab.type("Your word", "pencils")
  tab.reload()
  expect tab.texts(css(".preview .slip")) == ["pencils", "prolong"]
  tab.press_in("Your word", "enter")
  wait(800ms)
  expect text_of(tab, ".match-ball text") == "pencils"
  wait(1_700ms)
  expect text_of(tab, ".match-ball text") == "prolong | +560"
}

test "a kick to an extra word survives a reload, and is told and reported as it was typed" {
  set_time_limit(120s)
  tab = open_match("full-pocket-1", is_muted: true)
  start_kick(tab, "pencils")
  tab.reload()
  expect text_of(tab, ".feed i") == "mingle → pencils +560 → prolong"
  stand_still(tab, 31)
  expect text_of(tab, ".curtain strong") == "You lose" and text_of(tab, ".score") == "0 – 3"
  expect tab.texts(css(".stats dd"))[0] == "1"
  expect text_of(tab, ".longest") == "Longest kick, 1,679 entries: mingle → pencils +560 → prolong"
}

test "the laws explain extra words, and say which rivals use them" {
  tab = open_match()
  tab.click("Laws of the game")
  expect tab.has_text(css("dialog"), "Each counts from the last entry before it")
  expect tab.has_text(css("dialog"), "Unabridged United choose an entry, and play the longest word")
  expect tab.has_text(css("dialog"), "Pocket Rovers and Concise City keep to entries.")
}
