import test_tabs { css, wait }
import ./letters
import ./page_steps { ball_word, kick, open_match, settle, stand_still, start_kick, text_of }

with test_tabs

test "a full match stops at half time and before the gale, and then ends" {
  set_time_limit(120s)
  tab = open_match()
  kick(tab, "pencil")
  stand_still(tab, 14)
  expect text_of(tab, ".curtain strong") == "Half time" and tab.count(css("input")) == 0
  tab.press("enter")
  expect tab.is_visible("Their ball · Murray to kick toward Z") and text_of(tab, ".clock") == "48′"

  stand_still(tab, 15)
  expect text_of(tab, ".curtain strong") == "Stoppage time"
  tab.click("Continue")
  expect tab.is_visible("Their ball · Webster to kick toward Z")
  stand_still(tab, 1)
  expect tab.is_visible("Your ball · Austen to kick toward A")
    and text_of(tab, ".wind-sign").starts_with("Gale")

  stand_still(tab, 1)
  conceded = tab.texts(css(".sentence")).count(sentence => sentence.contains(" scores"))
  expect conceded > 0 and text_of(tab, ".score") == "0 – {conceded}"
  expect text_of(tab, ".curtain strong") == "You lose" and text_of(tab, ".clock") == "Full time"
  expect tab.count(css(".confetti")) == 0
  expect text_of(tab, ".curtain span") == "0 – {conceded}"
  won_back = tab.texts(css(".feed .away .sentence"))
    .count(sentence => sentence.contains(" cuts out ") or sentence.contains(" saves "))
  expect won_back > 0 and tab.texts(css("dd")) == ["1", "{won_back}", "0"]
  expect text_of(tab, ".longest") == "Longest kick, 1,679 entries: mingle → pencil +560 → prolong"

  tab.click("Play again")
  expect text_of(tab, ".score") == "0 – 0" and tab.count(css(".curtain")) == 0
}

test "with a gale and the right word, the goalkeeper scores" {
  tab = open_match("shootout-pocket-3")
  expect ball_word(tab) == "bandage" and text_of(tab, ".lane.scoring i") == "data – deaf"
  kick(tab, "daughter")
  expect text_of(tab, ".score") == "1 – 0"
  expect text_of(tab, ".sentence") == "Austen scores from the other end of the dictionary!"
}

test "a friend who follows the link faces the same gales, however they play" {
  set_time_limit(120s)
  tab = open_match("shootout-pocket-3")
  kick(tab, "daughter")
  stand_still(tab, 7)
  last_gale = (ball_word(tab), text_of(tab, ".wind-sign"))
  stand_still(tab, 2)
  expect text_of(tab, "dd") == "1"
  tab.click("Challenge a friend")
  expect tab.copied() is some(link)
    and link.starts_with("http")
    and link.ends_with("/?match=shootout-pocket-3")

  friend = open_match("shootout-pocket-3")
  stand_still(friend, 8)
  expect (ball_word(friend), text_of(friend, ".wind-sign")) == last_gale
}

test "a player who finds every gale's word wins the shootout" {
  set_time_limit(120s)
  tab = open_match("shootout-pocket-3")
  for _ in 0..5 {
    kick(tab, word_for_goal(tab))
    stand_still(tab, 1)
  }

  expect text_of(tab, ".score") == "5 – 2" and text_of(tab, ".curtain strong") == "You win!"
  expect tab.count(css(".confetti")) == 1
  tab.click("Choose another match")
  expect text_of(tab, ".record") == "Won 1, drew 0, lost 0"
}

test "the crowd cheers only while a goal is shown, and a draw gets no confetti" {
  set_time_limit(120s)
  tab = open_match("shootout-pocket-1", is_muted: true)
  start_kick(tab, "database")
  wait(3s)
  expect tab.count(css(".stands.cheering")) == 0
  wait(2s)
  expect text_of(tab, ".shout strong") == "Keeper’s goal!"
    and tab.count(css(".stands.cheering")) == 1
  settle()
  expect tab.count(css(".stands.cheering")) == 0
  expect tab.is_visible(
    "Nobody can stop this one. You can only hope that Webster hasn’t found the word."
  )

  stand_still(tab, 1)
  kick(tab, "desktop")
  stand_still(tab, 7)
  expect text_of(tab, ".curtain strong") == "It’s a draw"
    and text_of(tab, ".curtain span") == "2 – 2"
  expect tab.count(css(".confetti")) == 0
}

test "a shootout's kick that falls short isn't the longest kick" {
  set_time_limit(120s)
  tab = open_match("shootout-pocket-1", is_muted: true)
  kick(tab, "cabinet")
  expect text_of(tab, ".sentence") == "Austen’s clearance drops short of the line."
  stand_still(tab, 9)
  expect text_of(tab, ".curtain strong") == "You lose" and text_of(tab, ".score") == "0 – 2"
  expect tab.count(css(".longest")) == 0
}

test "a kick that falls short in stoppage time is neither a pass nor the longest kick" {
  set_time_limit(120s)
  tab = open_match("full-pocket-1", is_muted: true)
  stand_still(tab, 31)
  expect ball_word(tab) == "wording" and text_of(tab, ".wind-sign b") == "+10,549"
  expect tab.is_visible("Your ball · Austen to kick toward A")
  tab.type("Your word", "transit")
  expect text_of(tab, ".bad-advice") == "Falls 270 entries short, on “amnesia”."
  kick(tab, "transit")
  expect text_of(tab, ".curtain strong") == "You lose" and text_of(tab, ".score") == "0 – 4"
  expect text_of(tab, ".stats dt") == "Passes | Interceptions | Keeper’s goals"
  expect text_of(tab, ".stats dd") == "0 | 2 | 0" and tab.count(css(".longest")) == 0
}

test "in open play, a gale that lands in the open is a pass" {
  set_time_limit(120s)
  tab = open_match("full-pocket-3", is_muted: true)
  stand_still(tab, 4)
  expect ball_word(tab) == "brow" and text_of(tab, ".wind-sign b") == "+10,116"
  tab.type("Your word", "carbon")
  expect text_of(tab, ".good-advice") == "Lands in the open on “verdict”, 10,303 forward."
  expect tab.count(css(".preview")) == 1 and tab.count(css(".preview.unsafe")) == 0
  expect tab.count(css(".lanes .open")) > 0 and tab.count(css(".lanes .shut")) > 0
  expect tab.count(css(".flag")) == 0
  kick(tab, "carbon")
  stand_still(tab, 27)
  expect text_of(tab, ".curtain strong") == "You lose" and text_of(tab, ".score") == "0 – 5"
  expect tab.texts(css(".stats dd"))[0] == "1"
  expect text_of(tab, ".longest") == "Longest kick, 10,303 entries: brow → carbon +10,116 → verdict"
}

// Finds a word as a player would, from the ball's letters and the guide words of the golden lane.
fn word_for_goal(tab: test_tabs.BrowserTab) -> Text {
  lane = text_of(tab, ".lane.scoring i").replace("…", "")
  (first, some(last)) = lane.cut_text(" – ") else panic("no lane leads to goal")
  ball = ball_word(tab)
  fitting =
    dictionary.words.filter(word => first < word < last and letters.shared(word, ball).size >= 3)
  fitting.get(fitting.size / 2) else panic("no word fits")
}
