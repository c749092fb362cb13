import test_tabs { BrowserTab, css, open_tab, wait }
import ./page_steps { open_match, settle, stand_still, text_of }
import ./vocabulary

with test_tabs

test "the page fits a phone, with the wind and the shot clock side by side" {
  tab = open_tab("/")
  tab.resize(360, 740)
  expect not tab.overflows_horizontally(css("html"))
  tab.click(css(".rival:nth-child(3)"))
  tab.click("Gale shootout")
  expect not tab.overflows_horizontally(css("html"))
  wind = tab.bounding_box(css(".wind-sign"))
  expect wind.x + wind.width < tab.bounding_box(css(".shot-clock")).x
}

test "nothing that's clicked or typed breaks a match" {
  set_time_limit(120s)
  open_match("full-concise-2").run_random_steps(120)
}

test "the longest words fit a phone, at either end of the pitch" {
  set_time_limit(120s)
  expect vocabulary.extras.all(word => word.size <= "uncharacteristically".size)
  (code, kicks, word) =
    each(("full-pocket-1", 31, "uncharacteristically"), ("shootout-pocket-1", 0, "acknowledgments"))
  tab = open_match(code, is_muted: true)
  stand_still(tab, kicks)
  tab.resize(320, 740)
  tab.type("Your word", word)
  wait(1s)
  expect shows_whole(tab, ".preview .slip", word) and not tab.overflows_horizontally("Your word")
  expect not tab.overflows_horizontally(css("html"))

  tab.press("enter")
  wait(1_400ms)
  expect shows_whole(tab, ".match-ball .slip", word)
  settle()
  expect text_of(tab, ".feed i").contains(word) and not tab.overflows_horizontally(css(".feed ol"))
  expect not tab.overflows_horizontally(css("html"))
}

test "a long word of Unabridged United's fits a phone" {
  set_time_limit(120s)
  tab = open_match("full-unabridged-17", is_muted: true)
  stand_still(tab, 15)
  tab.click("Continue")
  tab.resize(320, 740)
  tab.click("Let them kick")
  wait(800ms)
  expect shows_whole(tab, ".match-ball .slip", "oversimplifications")
  settle()
  expect text_of(tab, ".feed i").starts_with("milligram → oversimplifications +600")
  expect not tab.overflows_horizontally(css(".feed ol"))
    and not tab.overflows_horizontally(css("html"))
}

// Whether the word is within its slip, and the slip within the pitch.
fn shows_whole(tab: BrowserTab, slip: Str, word: Str) -> Bool {
  pitch = tab.bounding_box(css(".stadium"))
  paper = tab.bounding_box(css(slip, text: word))
  pitch.x <= paper.x
    and paper.x + paper.width <= pitch.x + pitch.width
    and tab.bounding_box(css("{slip} text", text: word)).width < paper.width
}
