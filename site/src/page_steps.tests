// Steps that the page tests share: opening a match, playing it, and reading the screen.
import test_tabs { BrowserTab, css, open_blank_tab, wait }

// The usual match begins on "mingle", with a wind of 560. A long one is much quicker if it's muted,
// since sound needs Chromium.
pub fn open_match(code: Str = "full-pocket-1", is_muted: Bool = false) -> BrowserTab {
  tab = open_blank_tab()
  if is_muted { tab.store(:local, "sound", "false") }
  tab.visit("/?match={code}")
  tab.set_frame_rate(5)
  tab.click("Accept")
  tab
}

// Gives up the ball, or leaves the captain where he is. It first ends any break in play.
pub fn stand_still(tab: BrowserTab, kicks: Int) {
  for _ in 0..kicks {
    if tab.is_visible("Continue") { tab.click("Continue") }
    tab.click(if tab.is_visible("Give up the ball") { "Give up the ball" } else { "Let them kick" })
    settle()
  }
}

// Waits for the longest flight, and for what's shown after it.
pub fn settle() { wait(7s) }

pub fn kick(tab: BrowserTab, word: Str) {
  tab.type("Your word", word)
  tab.press("enter")
  settle()
}

pub fn text_of(tab: BrowserTab, selector: Str) -> Text { tab.texts(css(selector)).join(" | ") }

pub fn ball_word(tab: BrowserTab) -> Text { tab.texts(css(".tiles span")).join("") }

pub fn advice_on(tab: BrowserTab, word: Str) -> Text {
  tab.type("Your word", word)
  text_of(tab, ".advice")
}

pub fn open_on_touch_screen(code: Str, width: Int, height: Int) -> BrowserTab {
  tab = open_blank_tab()
  tab.add_touch_screen()
  tab.resize(width, height)
  tab.visit("/?match={code}")
  tab.set_frame_rate(5)
  tab.tap("Accept")
  tab
}

// Types wherever the focus is, where `tab.type` would first go to the box and scroll to it.
pub fn press_letters(tab: BrowserTab, letters: Str) {
  for letter in letters.chars { tab.press("{letter}") }
}

// The button for a gap, as in `gap("hearten – ibex")`.
pub fn gap(words: Str) -> Text { css("button.lane", showing: words) }

// The stretch that Woolf guards on the rivals' turn.
pub fn guarded(tab: BrowserTab) -> Text { text_of(tab, ".controls label i") }

pub fn latest_play(tab: BrowserTab) -> List<Text> {
  [text_of(tab, ".feed li:first-child .sentence"), text_of(tab, ".feed li:first-child i")]
}

pub fn captain_post(tab: BrowserTab) -> Int {
  tab.value("Captain’s position").to_int() else panic("no post")
}
