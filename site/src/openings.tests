import test_tabs { css }
import ./playing { open_match, settle, text_of }

with test_tabs

test "the open lanes are listed longest first, with how many words each has" {
  tab = open_match()
  expect tab.texts(css(".lane i"))
    == ["plethora – possess", "outhouse – petrel", "north – offhand", "mirror – mystify"]
  expect tab.texts(css(".lane small")) == ["31 words", "84 words", "44 words", "125 words"]
  expect tab.count(css(".lane.chosen")) == 0
  tab.type("Your word", "pe")
  expect text_of(tab, ".lane.chosen i") == "outhouse – petrel"
}

test "the ruler shuts the words that the wind would carry to each defender" {
  tab = open_match()

  // Murray guards entries 6,911 to 7,085, and the wind is 560.
  expect tab.count(css(".shut rect")) == 3
  expect tab.attribute(css(".shut:nth-child(2) rect"), "x") == "6351"
  expect tab.attribute(css(".shut:nth-child(2) polygon"), "points")
    == "6351,90 6526,90 7086,78 6911,78"
}

test "clicking a gap sends the captain into it" {
  tab = open_match()
  tab.click("Give up the ball")
  settle()
  tab.click(css(".openings li:first-child button"))
  expect text_of(tab, ".lane.chosen i") == "heartfelt – hyena"
  expect tab.texts(css(".caption .words"))[2] == "herring – hound"
}

test "in a closing gale only the way to goal is listed, and there's no captain to move" {
  tab = open_match("shootout-pocket-3")
  expect text_of(tab, ".lane small") == "17 words to score"
  tab.click("Give up the ball")
  settle()
  expect text_of(tab, ".lane i") == "Your goal" and tab.count(css("input")) == 0
  expect tab.is_focused("Let them kick")
}

test "the captain goes back into line after each kick" {
  tab = open_match()
  tab.click("Give up the ball")
  settle()
  tab.type("Captain’s position", "6200")
  tab.click("Let them kick")
  settle()
  expect text_of(tab, ".feed li:first-child .sentence") == "Murray finds a teammate."

  // The rivals are attacking A, so all of the defenders are now well before where he was sent.
  expect tab.texts(css(".caption .words"))[2] < "highland"
}
