import test_tabs { BrowserTab, becomes_true, css, wait }
import ./page_steps { end_any_break, kick, open_match, settle, start_kick, text_of }

with test_tabs

test "a player who runs out of time is tackled" {
  (code, seconds) = each(("full-concise-1", 45), ("full-unabridged-1", 25))
  tab = open_match(code)
  tab.type("Your word", "pen")
  wait(1s * (seconds - 1))
  expect text_of(tab, ".shot-clock") == "1 s"
  settle()
  expect text_of(tab, ".sentence") == "Poe is lost for words."

  // There's no hurry while defending.
  wait(5m)
  expect tab.count(css(".sentence")) == 1 and tab.count(css(".shot-clock")) == 0
}

test "the clock turns red with eight seconds left" {
  tab = open_match("full-unabridged-1")
  wait(16s)
  expect text_of(tab, ".shot-clock") == "9 s" and tab.count(css(".shot-clock.urgent")) == 0
  wait(1s)
  expect text_of(tab, ".shot-clock.urgent") == "8 s"
}

test "a kick in the last second stands, and the next one gets the full time" {
  tab = open_match("full-concise-1")
  wait(44_500ms)
  start_kick(tab, "money")
  wait(3_300ms)
  expect text_of(tab, ".sentence") == "Poe finds a teammate."
  expect text_of(tab, ".shot-clock") == "45 s"
}

test "a new match doesn't begin with what the last one had left" {
  tab = open_match("shootout-unabridged-3")
  wait(20s)
  expect text_of(tab, ".shot-clock") == "5 s"
  tab.click("Leave the match")
  tab.click("Abandon")
  tab.click(css(".rival:nth-child(3)"))
  tab.click("Full match")
  expect text_of(tab, ".team.away") == "Unabridged United" and text_of(tab, ".clock") == "3′"
  expect text_of(tab, ".shot-clock") == "25 s"
}

test "a challenge's match begins with a full clock too" {
  tab = open_match("shootout-unabridged-3")
  wait(20s)
  tab.visit("/?match=full-concise-1")
  tab.click("Accept")
  tab.click("Abandon")
  expect text_of(tab, ".shot-clock") == "45 s"
}

test "every turn of a match begins with a full clock, and so does the match after it" {
  set_time_limit(3m)
  (code, length) = each(("shootout-unabridged-3", 10), ("full-unabridged-1", 32))
  tab = open_match(code, is_muted: true)
  for _ in 0..length {
    end_any_break(tab)
    if tab.is_visible("Give up the ball") {
      expect text_of(tab, ".shot-clock") == "25 s"
      wait(3s)
      expect text_of(tab, ".shot-clock") == "22 s"
      tab.click("Give up the ball")
    } else {
      tab.click("Let them kick")
    }

    // Stop waiting as soon as the next turn is on, before its clock has ticked.
    expect becomes_true(7s, () => is_ready(tab))
  }

  tab.click("Play again")
  expect text_of(tab, ".shot-clock") == "25 s"
}

test "the clock stops for a dialog, and while the tab is hidden" {
  tab = open_match("full-unabridged-1")
  wait(5s)
  tab.click("Leave the match")
  wait(1m)
  tab.click("Play on")
  tab.click("Laws of the game")
  wait(1m)
  tab.click("Back to the match")
  tab.hide()
  wait(1m)
  tab.show()
  expect text_of(tab, ".shot-clock") == "20 s"
}

test "Pocket Rovers will wait all day" {
  tab = open_match()
  wait(10m)
  kick(tab, "pencil")
  expect text_of(tab, ".sentence") == "Poe finds a teammate."
}

test "a reload doesn't win the player any time" {
  tab = open_match("full-unabridged-1")
  wait(20s)
  tab.reload()
  expect text_of(tab, ".shot-clock") == "5 s"
  settle()
  expect text_of(tab, ".sentence") == "Poe is lost for words."
}

fn is_ready(tab: BrowserTab) -> Bool {
  ["Give up the ball", "Let them kick", "Continue", "Play again"].any(
    button => tab.is_visible(button) and tab.is_enabled(button)
  )
}
