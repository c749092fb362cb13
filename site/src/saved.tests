import test_tabs { css, open_tab }
import ./playing { ball_word, kick, open_match, settle, stand_still, text_of }

with test_tabs

test "a reload keeps the match, and the coach's count" {
  tab = open_match()
  tab.click("Ask the coach (3 left)")
  kick(tab, "pencil")
  tab.reload()
  stand_still(tab, 2)
  before = tab.screen()
  tab.reload()
  expect tab.screen() == before
  expect Match { ..last_match_in(tab), moves: [] } == Match { code: "full-pocket-1", coached: [0] }
}

fn last_match_in(tab: test_tabs.BrowserTab) -> Match {
  json.try_decode<Match>(tab.stored(:session, "match") else "") else panic("no match was saved")
}

test "reloading while the ball is in the air doesn't take the kick back" {
  tab = open_match()
  tab.type("Your word", "nimble")
  tab.press("enter")
  tab.reload()
  expect ball_word(tab) == "parameter" and tab.is_visible("Let them kick")
}

test "an abandoned match stays abandoned, and isn't counted" {
  tab = open_match()
  tab.click("Leave the match")
  tab.click("Abandon")
  tab.reload()
  expect tab.is_visible("Full match") and tab.count(css(".record")) == 0
}

test "a result is counted once, against the right rival" {
  set_time_limit(120s)
  tab = open_match("shootout-unabridged-3")
  stand_still(tab, 10)
  tab.reload()
  expect text_of(tab, ".curtain strong") == "You lose"
  tab.click("Choose another match")
  expect text_of(tab, ".record") == "Won 0, drew 0, lost 1"
  expect tab.count(css(".rival:nth-child(3) .record")) == 1
}

test "a save that breaks the rules is ignored" {
  tab = open_tab("/")
  tab.store(:session, "match", json.encode(Match { code: "full-pocket-1", moves: [:kick(12_000)] }))
  tab.reload()
  expect tab.is_visible("Full match")
}

test "a challenge is offered even in a tab that has a match going" {
  tab = open_match()
  tab.visit("/?match=shootout-pocket-3")
  tab.click("Accept")
  expect ball_word(tab) == "bandage"
}

test "a match that's started in place of a challenge is kept too" {
  tab = open_tab("/?match=shootout-pocket-3")
  tab.click("Full match")
  tab.reload()
  expect text_of(tab, ".clock") == "3′"
}

test "a reload after any kick of a match changes nothing on the screen" {
  set_time_limit(120s)
  tab = open_match("shootout-pocket-3")
  for _ in 0..10 {
    stand_still(tab, 1)
    before = tab.screen()
    tab.reload()
    expect tab.screen() == before
  }
}

test "two tabs that finish at the same moment both count their results" {
  set_time_limit(120s)
  tabs = [open_match("shootout-pocket-3"), open_match("shootout-pocket-5")]
  for kicks in 0..10 {
    for tab in tabs {
      tab.click(if kicks % 2 == 0 { "Give up the ball" } else { "Let them kick" })
    }

    settle()
  }

  expect tabs.map(tab => text_of(tab, ".curtain strong")) == ["You lose", "You lose"]
  for tab in tabs {
    tab.click("Choose another match")
    expect text_of(tab, ".record") == "Won 0, drew 0, lost 2"
  }
}
