// Steps that the page tests share: opening a match, playing it, and reading the screen.
import json
import test_tabs { BrowserTab, css, open_blank_tab, wait }
import ./fixture
import ./game { Game, Move }
import ./samples { to }
import ./saved

// The usual match begins on "mingle", with a wind of 560. A long one is much quicker if it's muted,
// since sound needs Chromium. `touch_screen` is a width and a height.
pub fn open_match(
  code: Str = "full-pocket-1",
  is_muted: Bool = false,
  touch_screen: (Int, Int)? = none,
) -> BrowserTab {
  tab = open_blank_tab()
  if is_muted { tab.store(:local, "sound", "false") }
  if touch_screen is some((width, height)) {
    tab.add_touch_screen()
    tab.resize(width, height)
  }

  tab.visit("/?match={code}")
  tab.set_frame_rate(5)
  if touch_screen is none { tab.click("Accept") } else { tab.tap("Accept") }
  tab
}

// The usual match, once the player has given up the ball. The rivals' kick will land on "highland".
pub fn open_rivals_turn() -> BrowserTab {
  tab = open_match(is_muted: true)
  stand_still(tab, 1)
  tab
}

// A save after this many kicks, in which the player has kicked `words` and otherwise stood still.
pub fn save_after(code: Str, kicks: Int, words: Str = "") -> saved.Match {
  var played = Game(fixture.from_code(code) else panic("{code} isn't a match"))
  var moves = List<Move>(), unplayed = words.words().list().reversed()
  for _ in 0..kicks {
    move: Move = if played.is_turn_of(:away) {
      :defend(played.turn.defense.captain.middle())
    } else if unplayed.pop() is some(word) {
      game.kick_to(to(word))
    } else {
      :give_up
    }

    played.make(move)
    moves.push(move)
  }

  saved.Match { code, moves }
}

pub fn last_match_in(tab: BrowserTab) -> saved.Match {
  json.try_decode<saved.Match>(tab.stored(:session, "match") else "")
    else panic("no match was saved")
}

pub fn reload_with(tab: BrowserTab, save: saved.Match) {
  tab.store(:session, "match", json.encode(save), is_heard: false)
  tab.reload()
}

// Gives up the ball, or leaves the captain where he is. It first ends any break in play.
pub fn stand_still(tab: BrowserTab, kicks: Int) {
  for _ in 0..kicks {
    end_any_break(tab)
    tab.click(if tab.is_visible("Give up the ball") { "Give up the ball" } else { "Let them kick" })
    settle()
  }
}

pub fn end_any_break(tab: BrowserTab) {
  if tab.is_visible("Continue") { tab.click("Continue") }
}

// Waits for the longest flight, and for what's shown after it.
pub fn settle() { wait(7s) }

pub fn kick(tab: BrowserTab, word: Str) {
  start_kick(tab, word)
  settle()
}

// Leaves the ball in the air.
pub fn start_kick(tab: BrowserTab, word: Str) {
  tab.type("Your word", word)
  tab.press("enter")
}

// Types wherever the focus is, where `tab.type` would first go to the box and scroll to it.
pub fn press_letters(tab: BrowserTab, letters: Str) {
  for letter in letters.chars { tab.press("{letter}") }
}

pub fn text_of(tab: BrowserTab, selector: Str) -> Text { tab.texts(css(selector)).join(" | ") }

pub fn ball_word(tab: BrowserTab) -> Text { tab.texts(css(".tiles span")).join("") }

pub fn advice_on(tab: BrowserTab, word: Str) -> Text {
  tab.type("Your word", word)
  text_of(tab, ".advice")
}

// The button for a gap, as in `gap("hearten – ibex")`.
pub fn gap(words: Str) -> Text { css("button.lane", showing: words) }

// The stretch that Woolf guards on the rivals' turn.
pub fn guarded(tab: BrowserTab) -> Text { text_of(tab, ".controls label i") }

pub fn captain_post(tab: BrowserTab) -> Int {
  tab.value("Captain’s position").to_int() else panic("no post")
}

// What the commentary says of one play.
pub data Told { sentence: Text, route: Text }

pub fn latest_play(tab: BrowserTab) -> Told {
  Told {
    sentence: text_of(tab, ".feed li:first-child .sentence"),
    route: text_of(tab, ".feed li:first-child i"),
  }
}
