import test_tabs { BrowserTab, css }
import ./playing { ball_word, open_match, settle, stand_still, text_of }

with test_tabs

test "the open lanes are listed longest first, with how many words each has" {
  tab = open_match()
  expect tab.texts(css(".lane i"))
    == ["plen… – possibly", "outhouse – petrel", "norm – offhand", "mingle – myth"]
  expect tab.texts(css(".lane small")) == ["33 words", "84 words", "45 words", "148 words"]
  expect tab.count(css(".lane.chosen")) == 0
  tab.type("Your word", "pe")
  expect text_of(tab, ".lane.chosen i") == "outhouse – petrel"
}

test "the ruler shuts the words that the wind would carry to each defender" {
  tab = open_match()

  // Murray guards entries 6,911 to 7,085, and the wind is 560.
  expect tab.count(css(".shut rect")) == 3
  expect tab.attribute(css(".shut:nth-child(2) rect"), "x") == "6351"
  expect tab.attribute(css(".shut:nth-child(2) polygon"), "points")
    == "6351,90 6526,90 7086,78 6911,78"
}

test "clicking a gap sends the captain into it" {
  tab = open_match()
  tab.click("Give up the ball")
  settle()
  tab.click(css(".openings li:first-child button"))
  expect text_of(tab, ".lane.chosen i") == "hearten – ibex"
  expect tab.texts(css(".caption .words"))[2] == "hew – houseboat"
}

test "in a closing gale only the way to goal is listed, and there's no captain to move" {
  tab = open_match("shootout-pocket-3")
  expect text_of(tab, ".lane small") == "17 words to score"
  tab.click("Give up the ball")
  settle()
  expect text_of(tab, ".lane i") == "Your goal" and tab.count(css("input")) == 0
  expect tab.is_focused("Let them kick")
}

test "in a closing gale the ruler marks only the words that score, for either keeper" {
  tab = open_match("shootout-pocket-1")
  stand_still(tab, each(0, 1))
  expect tab.count(css(".lanes .open")) == 0 and tab.count(css(".lanes .shut")) == 0
  expect tab.count(css(".lanes .scoring")) == 1
}

test "the captain goes back into line after each kick" {
  tab = open_match()
  tab.click("Give up the ball")
  settle()
  tab.type("Captain’s position", "6200")
  tab.click("Let them kick")
  settle()
  expect text_of(tab, ".feed li:first-child .sentence") == "Murray finds a teammate."

  // The rivals are attacking A, so all of the defenders are now well before where he was sent.
  expect tab.texts(css(".caption .words"))[2] < "highland"
}

test "every word that scores in a gale is counted, and lights the lane" {
  tab = open_match("shootout-pocket-5")
  expect ball_word(tab) == "anthem" and counts(tab) == ["16 words to score"]
  for word in ["contact", "content", "convert"] {
    expect lit_by(tab, word) == ["16 words to score"]
  }

  expect lit_by(tab, "consumer").is_empty()
}

test "the words at both ends of a lane light it" {
  tab = open_match("shootout-pocket-3")
  expect ball_word(tab) == "bandage" and counts(tab) == ["17 words to score"]
  for word in ["date", "deadly"] { expect lit_by(tab, word) == ["17 words to score"] }
}

test "a guide word can't be copied out and kicked" {
  tab = open_match(each("shootout-pocket-3", "shootout-pocket-5"))
  guides = text_of(tab, ".lane i").replace("…", "").split_text(" – ")
  for guide in guides {
    tab.type("Your word", guide)
    expect text_of(tab, ".advice") != "That’s over the line. Shoot!"
  }
}

test "every word that lands in the open is counted, and lights its own lane" {
  tab = open_match()
  expect counts(tab) == ["33 words", "84 words", "45 words", "148 words"]
  for word in ["plenty", "possible"] { expect lit_by(tab, word) == ["33 words"] }
  for word in ["mini", "mystique"] { expect lit_by(tab, word) == ["148 words"] }
  expect lit_by(tab, "nimble").is_empty()
}

test "every word that the rivals could score with is counted" {
  set_time_limit(120s)
  tab = open_match("shootout-concise-108")
  stand_still(tab, 1)
  expect ball_word(tab) == "violent" and counts(tab) == ["13 words, if they find one"]
  stand_still(tab, 4)
  expect ball_word(tab) == "vestibule" and counts(tab) == ["11 words, if they find one"]
}

test "every word that the rivals could pass to is counted" {
  tab = open_match()
  stand_still(tab, 1)
  expect counts(tab) == ["209 words", "57 words", "268 words", "23 words"]
}

test "the rivals' pass comes down in one of the gaps" {
  tab = open_match("full-pocket-3")
  stand_still(tab, 1)
  expect counts(tab) == ["258 words", "34 words", "469 words", "26 words"]
  (first, some(last)) = tab.texts(css(".lane i"))[1].cut_text(" – ") else panic("not a gap")
  expect first <= "inferior" <= last
  stand_still(tab, 1)
  expect text_of(tab, ".feed li:first-child").contains("mineral → juvenile +340 → inferior")
}

fn counts(tab: BrowserTab) -> List<Text> { tab.texts(css(".lane small")) }

// Types a word, and gives the counts of the lanes that light up.
fn lit_by(tab: BrowserTab, word: Str) -> List<Text> {
  tab.type("Your word", word)
  tab.texts(css(".lane.chosen small"))
}
