// Steps that the page tests share.
import test_tabs { BrowserTab, css, open_tab }

// This match begins on "mingle", with a wind of 560.
pub fn open_match() -> BrowserTab { open_tab("/") }

pub fn kick(tab: BrowserTab, word: Str) {
  tab.type("Your word", word)
  tab.press("enter")
}

pub fn text_of(tab: BrowserTab, selector: Str) -> Text { tab.texts(css(selector)).join(" | ") }

pub fn ball_word(tab: BrowserTab) -> Text { tab.texts(css(".tiles span")).join("") }
