import test_tabs { BrowserTab, css }
import ./page_steps { advice_on, ball_word, kick, latest_play, open_match, stand_still, text_of }
import ./vocabulary

with test_tabs

test "the open lanes are listed longest first, with how many words each has" {
  tab = open_match()
  expect tab.texts(css(".lane i"))
    == ["plen… – possibly", "outhouse – petrel", "norm – office", "mingle – myth"]
  expect tab.texts(css(".lane small")) == ["213 words", "667 words", "209 words", "832 words"]
  expect tab.count(css(".lane.chosen")) == 0
  tab.type("Your word", "pe")
  expect text_of(tab, ".lane.chosen i") == "outhouse – petrel"
}

test "the ruler shuts the words that the wind would carry to each defender" {
  tab = open_match()

  // Murray guards entries 6,911 to 7,085, and the wind is 560.
  expect tab.count(css(".shut rect")) == 3
  expect tab.attribute(css(".shut:nth-child(2) rect"), "x") == "6351"
  expect tab.attribute(css(".shut:nth-child(2) polygon"), "points")
    == "6351,90 6526,90 7086,78 6911,78"
}

test "clicking a gap sends the captain into it" {
  tab = open_match()
  stand_still(tab, 1)
  tab.click(css(".openings li:first-child button"))
  expect text_of(tab, ".lane.chosen i") == "hearten – ibex"
  expect tab.texts(css(".caption .words"))[2] == "hew – houseboat"
}

test "in a closing gale only the way to goal is listed, and there's no captain to move" {
  tab = open_match("shootout-pocket-3")
  expect text_of(tab, ".lane small") == "70 words to score"
  stand_still(tab, 1)
  expect text_of(tab, ".lane i") == "Your goal" and tab.count(css("input")) == 0
  expect tab.is_focused("Let them kick")
}

test "in a closing gale the ruler marks only the words that score, for either keeper" {
  tab = open_match("shootout-pocket-1")
  stand_still(tab, each(0, 1))
  expect tab.count(css(".lanes .open")) == 0 and tab.count(css(".lanes .shut")) == 0
  expect tab.count(css(".lanes .scoring")) == 1
}

test "the captain goes back into line after each kick" {
  tab = open_match()
  stand_still(tab, 1)
  tab.type("Captain’s position", "6200")
  stand_still(tab, 1)
  expect latest_play(tab).sentence == "Murray finds a teammate."

  // The rivals are attacking A, so all of the defenders are now well before where he was sent.
  expect tab.texts(css(".caption .words"))[2] < "highland"
}

test "every word that scores in a gale is counted, and lights the lane" {
  tab = open_match("shootout-pocket-5")
  expect ball_word(tab) == "anthem" and counts(tab) == ["162 words to score"]
  for word in ["contact", "content", "convert"] {
    expect lit_by(tab, word) == ["162 words to score"]
  }

  expect lit_by(tab, "consumer").is_empty()
}

test "the words at both ends of a lane light it" {
  tab = open_match("shootout-pocket-3")
  expect ball_word(tab) == "bandage" and counts(tab) == ["70 words to score"]
  for word in ["date", "deadly"] { expect lit_by(tab, word) == ["70 words to score"] }
}

test "a guide word can't be copied out and kicked" {
  tab = open_match(each("shootout-pocket-3", "shootout-pocket-5"))
  guides = text_of(tab, ".lane i").replace("…", "").split_text(" – ")
  for guide in guides {
    tab.type("Your word", guide)
    expect text_of(tab, ".advice") != "That’s over the line. Shoot!"
  }
}

test "every word that lands in the open is counted, and lights its own lane" {
  tab = open_match()
  expect counts(tab) == ["213 words", "667 words", "209 words", "832 words"]
  for word in ["plenty", "possible"] { expect lit_by(tab, word) == ["213 words"] }
  for word in ["mini", "mystique"] { expect lit_by(tab, word) == ["832 words"] }
  expect lit_by(tab, "nimble").is_empty()
}

test "an extra word lights the lane of the entry that it counts from" {
  tab = open_match()
  expect lit_by(tab, "performance") == [counts(tab)[1]] and counts(tab).size == 4

  // This one comes after "offhand", which is the lane's last entry.
  expect lit_by(tab, "offhandedly") == [counts(tab)[2]]
  expect lit_by(tab, "mingled").is_empty()
}

test "a lane is listed though only an extra word works in it, and the coach prefers an entry" {
  tab = open_match("full-pocket-26", is_muted: true)
  stand_still(tab, 5)
  expect ball_word(tab) == "cozy" and tab.texts(css(".lane i"))[0] == "fitness – flit"
  expect lit_by(tab, "flamboyance") == ["1 word"]
  expect text_of(tab, ".good-advice").starts_with("Counts from “flaky”. Lands in the open")
  tab.click("Ask the coach (3 left)")
  expect text_of(tab, ".clue") == "ec_lo_y"
}

test "a gale's lane counts the extra words that score, and its guide words take them in" {
  set_time_limit(120s)
  tab = open_match("shootout-pocket-1")
  expect text_of(tab, ".lane i") == "data – death"
  scoring = vocabulary.extras
    .filter(word => "dart" < word < "deb")
    .filter(word => advice_on(tab, word).ends_with("Shoot!"))
  expect counts(tab) == ["{15 + scoring.size} words to score"]
  for word in ["databases", "dates", "daughters", "deadlines", "dearest"] {
    expect scoring.has(word)
  }

  (first, some(last)) = text_of(tab, ".lane i").cut_text(" – ") else panic("not a pair")
  expect scoring.all(word => first < word < last)
  expect advice_on(tab, first) == "“data” shares 2 letters with “banister”, and needs 3."
  expect advice_on(tab, last) == "“death” is 3 entries out of range."
}

test "a guide word isn't cut short to an extra word that can be kicked to" {
  tab = open_match("full-pocket-271")
  expect ball_word(tab) == "minister" and tab.texts(css(".lane i")).has("outlet – plait")
  expect lit_by(tab, "plains").size == 1 and tab.count(css(".good-advice")) == 1
}

test "every entry that the rivals could score with is counted" {
  set_time_limit(120s)
  tab = open_match("shootout-concise-108")
  stand_still(tab, 1)
  expect ball_word(tab) == "violent" and counts(tab) == ["13 words, if they find one"]
  stand_still(tab, 4)
  expect ball_word(tab) == "vestibule" and counts(tab) == ["11 words, if they find one"]
}

test "every entry that the rivals could pass to is counted" {
  tab = open_match()
  stand_still(tab, 1)
  expect counts(tab) == ["209 words", "57 words", "268 words", "23 words"]
}

test "the rivals' pass comes down in one of the gaps" {
  tab = open_match("full-pocket-3")
  stand_still(tab, 1)
  expect counts(tab) == ["258 words", "34 words", "469 words", "26 words"]
  (first, some(last)) = tab.texts(css(".lane i"))[1].cut_text(" – ") else panic("not a gap")
  expect first <= "inferior" <= last
  stand_still(tab, 1)
  expect latest_play(tab).route == "mineral → juvenile +340 → inferior"
}

test "no gap is listed when the rivals have no entry that goes forward" {
  tab = open_match()
  kick(tab, "lonesome")
  stand_still(tab, 1)
  expect ball_word(tab) == "jig" and text_of(tab, ".openings h2") == "Gaps they can reach"
  expect tab.count(css(".lane")) == 0
  expect text_of(tab, ".openings p") == "There’s no open word ahead."
}

fn counts(tab: BrowserTab) -> List<Text> { tab.texts(css(".lane small")) }

// Types a word, and gives the counts of the lanes that light up.
fn lit_by(tab: BrowserTab, word: Str) -> List<Text> {
  tab.type("Your word", word)
  tab.texts(css(".lane.chosen small"))
}
