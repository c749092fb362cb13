import test_tabs { css, role, wait }
import ./dictionary
import ./page_steps { ball_word, kick, open_match, settle, stand_still, start_kick, text_of }

with test_tabs

test "the pitch has both teams, and says what each defender guards" {
  tab = open_match()
  expect tab.count(css(".player.home")) == 4 and tab.count(css(".player.away")) == 4
  expect tab.texts(css(".caption .name")) == ["Webster", "Johnson", "Roget", "Murray"]
  expect tab.texts(css(".caption .words"))[1..]
    == ["puffy – rainy", "perish – planetary", "overlord – partridge"]
}

test "the wind is announced before the player types" {
  expect text_of(open_match(), ".wind-sign") == "Wind +560 entries"
}

test "a pass comes down where the page said it would, and the defenders move" {
  tab = open_match()
  before = tab.texts(css(".caption .words"))
  tab.type("Your word", " Pencil")
  expect tab.texts(css(".tiles .lit")) == ["i", "n", "l", "e"]
  expect text_of(tab, ".advice") == "Lands in the open on “prolong”, 1,679 forward."
  expect tab.texts(css(".caption .words")) == before

  kick(tab, "pencil")
  expect ball_word(tab) == "prolong"
    and tab.value("Your word") == ""
    and tab.is_focused("Your word")
  expect tab.texts(css(".caption .words")).all(guarded => not before.has(guarded))
  expect text_of(tab, ".clock") == "6′"
}

test "a mistake costs nothing, and is explained" {
  (word, reason) = each(
    ("", "Type a word with three of these letters, within 1,500 entries."),
    ("penc", "That isn’t in this dictionary."),
    ("pencilz", "That isn’t in this dictionary."),
    ("mingle", "The ball is already on “mingle”."),
    ("moon", "“moon” shares 2 letters with “mingle”, and needs 3."),
  )
  tab = open_match()
  kick(tab, word)
  expect text_of(tab, ".advice") == reason and tab.value("Your word") == word
  expect ball_word(tab) == "mingle" and text_of(tab, ".clock") == "3′"
}

test "a kick to a defender hands him the ball" {
  tab = open_match()
  kick(tab, "nimble")
  expect ball_word(tab) == "parameter"
  expect tab.is_visible("Their ball · Murray to kick toward A")
}

test "the player moves the captain before the rivals kick" {
  tab = open_match()
  stand_still(tab, 1)
  expect ball_word(tab) == "mingle"
  tab.type("Captain’s position", "5000")
  guarded = "{dictionary.word(4_926)} – {dictionary.word(5_075)}"
  expect tab.is_visible("Woolf guards {guarded}")
    and tab.texts(css(".caption .words"))[2] == guarded
  stand_still(tab, 1)
  expect text_of(tab, ".clock") == "9′"
}

test "the pitch previews the word and its landing, and the ball follows them" {
  tab = open_match()
  tab.type("Your word", "pencil")
  expect tab.texts(css(".preview .slip")) == ["pencil", "prolong"]
  tab.press("enter")
  wait(800ms)
  expect text_of(tab, ".match-ball text") == "pencil" and tab.count(css(".preview")) == 0
  wait(1_700ms)
  expect text_of(tab, ".match-ball text") == "prolong | +560"
}

test "pressing Enter again while the ball is in the air doesn't kick twice" {
  tab = open_match()
  tab.type("Your word", "pencil")
  for _ in 0..3 {
    tab.press("enter")
    wait(500ms)
  }

  expect tab.is_disabled("Give up the ball")
  settle()
  expect ball_word(tab) == "prolong" and text_of(tab, ".clock") == "6′"
}

test "leaving asks first" {
  tab = open_match()
  tab.click("Leave the match")
  tab.click("Play on")
  expect ball_word(tab) == "mingle"
}

test "leaving asks first at every kick and break of a match, but not after the final whistle" {
  set_time_limit(3m)
  (code, length) = each(("shootout-pocket-1", 10), ("full-pocket-1", 32))
  tab = open_match(code, is_muted: true)
  for _ in 0..length {
    before = tab.screen()
    tab.click("Leave the match")
    expect tab.is_visible("Abandon this match?")
    tab.click("Play on")
    expect tab.screen() == before
    stand_still(tab, 1)
  }

  expect text_of(tab, ".clock") == "Full time"
  tab.click("Leave the match")
  expect not tab.is_visible("Abandon this match?") and tab.is_visible("Full match")
}

test "a kick that's abandoned in the air doesn't come down in the next match" {
  tab = open_match()
  start_kick(tab, "pencil")
  tab.click("Leave the match")
  tab.click("Abandon")
  tab.click("Full match")
  settle()
  expect text_of(tab, ".clock") == "3′" and tab.value("Your word") == ""
  expect not tab.is_disabled("Give up the ball")
}

test "reading the laws leaves a half-typed word as it was" {
  tab = open_match()
  tab.type("Your word", "pen")
  tab.click("Laws of the game")
  expect tab.has_text(css("dialog"), "up to 1,500 entries from the ball")
  tab.press("escape")
  expect tab.count(css("dialog")) == 0 and tab.value("Your word") == "pen"
}

test "the sound stays off once it's turned off" {
  tab = open_match()
  expect tab.attribute("Sound", "aria-pressed") == "true"
  tab.click("Sound")
  tab.reload()
  expect tab.attribute("Sound", "aria-pressed") == "false"
}

test "a button that's only a picture shows its name to the keyboard too" {
  tab = open_match()
  tab.press_in("Your word", "shift+tab")
  for name in ["Leave the match", "Laws of the game", "Sound"] {
    wait(1s)
    expect tab.is_focused(role(:button, name)) and tab.texts(role(:tooltip)) == [name]
    tab.press("shift+tab")
  }
}
