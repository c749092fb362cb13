import test_tabs { BrowserTab, css, open_tab, wait }
import ./page_steps {
  ball_word, kick, last_match_in, open_match, reload_with, save_after, settle, stand_still,
  start_kick, text_of,
}

with test_tabs

test "a reload keeps the match, and the coach's count" {
  tab = open_match()
  tab.click("Ask the coach (3 left)")
  kick(tab, "pencil")
  tab.reload()
  stand_still(tab, 2)
  before = tab.screen()
  tab.reload()
  expect tab.screen() == before
  expect Match { ..last_match_in(tab), moves: [] } == Match { code: "full-pocket-1", coached: [0] }
}

test "reloading while the ball is in the air doesn't take the kick back" {
  tab = open_match()
  start_kick(tab, "nimble")
  tab.reload()
  expect ball_word(tab) == "parameter" and tab.is_visible("Let them kick")
}

test "an abandoned match stays abandoned, and isn't counted" {
  tab = open_match()
  tab.click("Leave the match")
  tab.click("Abandon")
  tab.reload()
  expect tab.is_visible("Full match") and tab.count(css(".record")) == 0
}

test "a result is counted once, against the right rival" {
  set_time_limit(120s)
  tab = open_match("shootout-unabridged-3")
  stand_still(tab, 10)
  tab.reload()
  expect text_of(tab, ".curtain strong") == "You lose"
  tab.click("Choose another match")
  expect text_of(tab, ".record") == "Won 0, drew 0, lost 1"
  expect tab.count(css(".rival:nth-child(3) .record")) == 1
}

// Plays shootout-pocket-1 to its end, goes back to the menu, and returns the score.
fn play_shootout(tab: BrowserTab, goals: Size) -> Text {
  words = ["database", "desktop", "clean"]
  for word in words[..goals] {
    kick(tab, word)
    stand_still(tab, 1)
  }

  stand_still(tab, 10 - 2 * goals)
  score = text_of(tab, ".score")
  tab.click("Choose another match")
  score
}

test "a draw is counted as a draw, and a win as a win" {
  set_time_limit(120s)
  tab = open_match("shootout-pocket-1", is_muted: true)
  expect play_shootout(tab, 2) == "2 – 2"
  expect text_of(tab, ".rival:nth-child(1) .record") == "Won 0, drew 1, lost 0"
  tab.visit("/?match=shootout-pocket-1")
  tab.click("Accept")
  expect play_shootout(tab, 3) == "3 – 2"
  expect text_of(tab, ".rival:nth-child(1) .record") == "Won 1, drew 1, lost 0"
}

test "every result adds one to its own count, and leaves the others as they were" {
  set_time_limit(120s)
  (goals, score, record) = each(
    (1, "1 – 2", "Won 3, drew 5, lost 8"),
    (2, "2 – 2", "Won 3, drew 6, lost 7"),
    (3, "3 – 2", "Won 4, drew 5, lost 7"),
  )
  tab = open_match("shootout-pocket-1", is_muted: true)
  tab.store(
    :local,
    "records",
    `{"pocket":{"won":3,"drawn":5,"lost":7},"concise":{"won":1,"drawn":2,"lost":4}}`,
  )
  expect play_shootout(tab, goals) == score
  tab.reload()
  expect tab.texts(css(".record")) == [record, "Won 1, drew 2, lost 4"]
}

test "a save that breaks the rules is ignored" {
  tab = open_tab("/")
  move: Move = each(:kick(12_000), :kick_extra("nests"), :kick_extra("pencilz"))
  tab.store(:session, "match", json.encode(Match { code: "full-pocket-1", moves: [move] }))
  tab.reload()
  expect tab.is_visible("Full match")
}

test "a save that has only its moves is picked up at the start of the turn" {
  tab = open_tab("/")
  tab.store(:session, "match", `{"code":"full-concise-1","moves":[],"coached":[0]}`)
  tab.reload()
  expect text_of(tab, ".shot-clock") == "45 s" and tab.count(css(".clue")) == 1
}

test "a match that was saved before there were extra words is picked up" {
  tab = open_tab("/")
  tab.store(
    :session,
    "match",
    `{"code":"full-pocket-1","moves":[{"kick":7190},"give_up"],"coached":[],"pending":{"post":7000}}`,
  )
  tab.reload()
  expect tab.texts(css(".feed i"))
    == ["prolong could have gone to shorn", "mingle → pencil +560 → prolong"]
  expect tab.value("Captain’s position") == "7000"
}

test "a match that was saved before Unabridged United showed off opens where it stood" {
  tab = open_tab("/")
  moves =
    `[{"kick_extra":"pencils"},{"defend":6767},{"defend":5166},{"defend":3368},{"defend":1071}]`
  tab.store(:local, "records", `{"unabridged":{"won":1,"drawn":2,"lost":4}}`)
  tab.store(
    :session,
    "match",
    `{"code":"full-unabridged-1","moves":` + moves + `,"coached":[],"pending":{"post":2000}}`,
  )
  tab.reload()
  expect ball_word(tab) == "apron" and text_of(tab, ".wind-sign b") == "+210"
  expect text_of(tab, ".clock") == "18′" and text_of(tab, ".score") == "0 – 0"
  expect tab.texts(css(".caption .words"))
    == ["aardvark – annual", "apparel – became", "content – decor", "catnip – concede"]

  // It was "neutral" when the match was saved.
  expect tab.texts(css(".feed i"))[3] == "prolong → neutralization +250 → monologue"
  tab.click("Leave the match")
  tab.click("Abandon")
  expect text_of(tab, ".record") == "Won 1, drew 2, lost 4"
}

test "an extra word is saved as it's spelled" {
  tab = open_match()
  kick(tab, " Pencils")
  expect tab.stored(:session, "match") is some(text) and text.contains(`[{"kick_extra":"pencils"}]`)
}

test "a challenge is offered even in a tab that has a match going" {
  tab = open_match()
  tab.visit("/?match=shootout-pocket-3")
  tab.click("Accept")
  tab.click("Abandon")
  expect ball_word(tab) == "bandage"
  tab.reload()
  expect ball_word(tab) == "bandage"
}

test "nothing on a challenge's page throws the tab's match away without asking" {
  tab = open_match()
  kick(tab, "pencil")
  tab.visit("/?match=shootout-pocket-3")
  tab.click(each("Accept", "Full match", "Gale shootout"))
  tab.click("Play on")
  expect ball_word(tab) == "prolong"
  tab.reload()
  expect ball_word(tab) == "prolong"
}

test "a damaged link doesn't hide the tab's match" {
  tab = open_match()
  kick(tab, "pencil")
  tab.visit(each("/?match=shootout-pock", "/?match="))
  expect ball_word(tab) == "prolong"
}

test "a match that's started in place of a challenge is kept too" {
  tab = open_tab("/?match=shootout-pocket-3")
  tab.click("Full match")
  tab.reload()
  expect text_of(tab, ".clock") == "3′"
}

test "a reload after any kick of a match changes nothing on the screen" {
  set_time_limit(120s)
  tab = open_match("shootout-pocket-3")
  for _ in 0..10 {
    stand_still(tab, 1)
    before = tab.screen()
    tab.reload()
    expect tab.screen() == before
  }
}

test "two tabs that finish at the same moment both count their results" {
  set_time_limit(120s)
  tabs = [open_match("shootout-pocket-3"), open_match("shootout-pocket-5")]
  for kicks in 0..10 {
    for tab in tabs {
      tab.click(if kicks % 2 == 0 { "Give up the ball" } else { "Let them kick" })
    }

    settle()
  }

  expect tabs.map(tab => text_of(tab, ".curtain strong")) == ["You lose", "You lose"]
  for tab in tabs {
    tab.click("Choose another match")
    expect text_of(tab, ".record") == "Won 0, drew 0, lost 2"
  }
}

// What a player can do at some point in a match. One that isn't on offer is skipped.
type Step = think | type_a_word | ask_the_coach | move_the_captain | let_play_go_on

fn Step.take_in(self, tab: BrowserTab) {
  match self {
    :think => wait(3s)
    :type_a_word => if tab.count("Your word") == 1 { tab.type("Your word", "lemo") }
    :ask_the_coach => if tab.is_visible("Ask the coach (3 left)") {
      tab.click("Ask the coach (3 left)")
    }
    :move_the_captain => if tab.count(css("input[type=range]")) == 1 {
      tab.press_in("Captain’s position", "left")
    }
    :let_play_go_on => if tab.is_visible("Continue") {
      tab.click("Continue")
    } else {
      stand_still(tab, 1)
    }
  }
}

fn open_timed_match(kicks: Int) -> BrowserTab {
  tab = open_match("full-concise-1", is_muted: true)
  reload_with(tab, save_after("full-concise-1", kicks))
  tab
}

test "a reload changes nothing on the screen, whatever the player has just done" {
  set_time_limit(5m)

  // The player's kick, the rivals' kick, half time and stoppage time.
  tab = open_timed_match(each(0, 1, 15, 30))

  // Nothing from one turn may turn up in the next, either.
  for step in [each(Step.all), :let_play_go_on] {
    step.take_in(tab)
    before = tab.screen()
    tab.reload()
    expect tab.screen() == before
  }
}

test "going back to an earlier page of the same match doesn't undo its kicks" {
  tab = open_match()
  tab.visit("/?again")
  kick(tab, "pencil")
  tab.back()
  expect ball_word(tab) == "prolong"
  stand_still(tab, 1)
  tab.reload()
  expect text_of(tab, ".clock") == "9′"
}

test "Back shows the tab's match as it now is, whatever a later page did to it" {
  set_time_limit(5m)
  tab = open_timed_match(each(0, 1))

  // Measuring moves the test to Chromium. The simulated browser keeps no page for Back.
  _ = tab.bounding_box(css("main"))
  tab.visit("/?again")
  if each(true, false) {
    for step in Step.all { step.take_in(tab) }
  } else {
    tab.click("Leave the match")
    tab.click("Abandon")
    if each(true, false) { tab.click("Gale shootout") }
  }

  // The first line is the address.
  latest = tab.screen().lines()[1..]
  tab.back()
  expect tab.screen().lines()[1..] == latest
  tab.reload()
  expect tab.screen().lines()[1..] == latest
}

test "a kick that was in the air on an earlier page isn't played out again" {
  tab = open_match()
  start_kick(tab, "pencil")
  tab.visit("/?again")
  tab.type("Your word", "pro")
  tab.back()
  settle()
  expect ball_word(tab) == "prolong" and tab.value("Your word") == "pro"
}
