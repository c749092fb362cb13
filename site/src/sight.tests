// These measure what's on the screen without scrolling, in a real browser.
import test_tabs { BrowserTab, css, wait }
import ./page_steps {
  end_any_break, open_match, press_letters, reload_with, save_after, stand_still, text_of,
}

with test_tabs

// Those of the selectors whose element isn't wholly within a window of this height.
fn cut_off(tab: BrowserTab, height: Int, selectors: [Str]) -> List<Text> {
  selectors
    .filter(selector => {
      box = tab.bounding_box(css(selector))
      box.y.round() < 0.0 or (box.y + box.height).round() > F64(height)
    })
    .map(selector => "{selector}")
}

test "a short phone shows the wind, the clock and the box, and the pitch too if it's upright" {
  set_time_limit(120s)
  (width, height) = each((375, 553), (360, 560), (320, 568), (844, 340))
  var needed: List<Str> = [".wind-sign", ".shot-clock", "#word", ".advice"]
  if height > width { needed.push(".stadium") }
  tab = open_match("full-unabridged-2", touch_screen: (width, height))
  expect text_of(tab, ".wind-sign") == "Wind +710 entries"
  expect cut_off(tab, height, needed) == []

  press_letters(tab, "midnight")
  expect text_of(tab, ".advice") == "Lands in the open on “operate”, 713 forward."
  expect cut_off(tab, height, needed) == []

  stand_still(tab, 1)
  while not tab.is_visible("Give up the ball") { stand_still(tab, 1) }
  expect cut_off(tab, height, needed) == []
}

// What README.md promises to keep in sight on a screen of this height, and isn't.
fn missing(tab: BrowserTab, height: Int) -> List<Text> {
  var needed: List<Str> = [".wind-sign", "#word"]
  if tab.count(css(".shot-clock")) == 1 { needed.push(".shot-clock") }
  if height >= 500 { needed.push(".stadium") }
  cut_off(tab, height, needed)
}

// The smallest that README.md gives, some real ones, and each side of a change in the layout. No
// two in a row are as wide, as when a phone is turned.
const screens = [
  (320, 500), (480, 260), (320, 300), (844, 340), (375, 553), (667, 331), (479, 500), (760, 500),
  (479, 499), (760, 641), (761, 500), (1_366, 625),
]

test "the turn is in sight on any screen, however many lanes it has and wherever the page was" {
  set_time_limit(5m)

  // A gale, four lanes whose guide words wrap, and five lanes, which is the most.
  (code, kicks, words, lanes) = each(
    ("shootout-unabridged-3", 0, "", 1),
    ("full-unabridged-121", 2, "pitch slain", 4),
    ("full-pocket-207", 28, "plume slope wagon piano smear vigor hunt dusty bacteria abbot", 5),
  )
  tab = open_match(code, touch_screen: (390, 664))
  save = save_after(code, kicks, words: words)
  for (width, height) in screens {
    tab.resize(width, height)
    wait(200ms)
    expect (width, height, missing(tab, height)) == (width, height, [])

    reload_with(tab, save)
    expect tab.count(css(".lane")) == lanes
    expect (width, height, missing(tab, height)) == (width, height, [])
    expect not tab.overflows_horizontally(css("html"))

    // The advice on "pens" is among the longest.
    for (letters, scroll) in [("pe", -2_000.0), ("ns", 2_000.0)] {
      tab.scroll_by(css("#word"), 0.0, scroll)
      press_letters(tab, letters)
      expect (width, height, missing(tab, height)) == (width, height, [])
    }
  }
}

test "every turn of the player's begins in sight, whatever came before it" {
  set_time_limit(5m)
  (width, height) = each((320, 500), (480, 260))
  tab = open_match("full-unabridged-2", touch_screen: (width, height))
  for _ in 0..32 {
    end_any_break(tab)
    if tab.is_visible("Give up the ball") { expect missing(tab, height) == [] }
    stand_still(tab, 1)
  }

  tab.click("Play again")
  expect missing(tab, height) == []
}

test "the turn comes back into sight after a button that the player had to scroll to" {
  set_time_limit(120s)
  (width, height) = each((320, 500), (844, 340))
  tab = open_match("full-unabridged-2", touch_screen: (width, height))
  for buttons in [
    "Sound",
    "Laws of the game, Back to the match",
    "Leave the match, Play on",
    "Ask the coach (3 left)",
  ] {
    for button in buttons.split_text(", ") { tab.tap(button) }
    expect missing(tab, height) == [] and tab.is_focused("Your word")
  }
}

test "the page stays where the player has scrolled it while the clock runs" {
  tab = open_match("full-unabridged-2", touch_screen: (375, 553))
  tab.scroll_by(css("#word"), 0.0, 2_000.0)

  // A phone's address bar slides away as its page is scrolled.
  tab.resize(375, 600)
  wait(3s)
  expect cut_off(tab, 600, [".wind-sign", ".feed"]) == [".wind-sign"]
}

// Whether the element is within the part of the dialog that shows.
fn shows_in_dialog(tab: BrowserTab, target: Str) -> Bool {
  (dialog, box) = (tab.bounding_box(css("dialog")), tab.bounding_box(target))
  0.0 <= dialog.y <= box.y and box.y + box.height <= dialog.y + dialog.height
}

fn shows_start_of_laws(tab: BrowserTab) -> Bool {
  shows_in_dialog(tab, css("dialog h2"))
    and shows_in_dialog(tab, css("dl > div", showing: "Type another word"))
}

test "the laws open at the heading and the first law, every time" {
  set_time_limit(120s)
  (width, height) = each((390, 664), (1_366, 625))
  tab = open_match("full-unabridged-2")
  tab.resize(width, height)
  for _ in 0..2 {
    tab.click("Laws of the game")
    wait(1s)
    expect shows_start_of_laws(tab)
    tab.scroll_by(css("dialog"), 0.0, 2_000.0)
    expect shows_in_dialog(tab, "Back to the match") and not shows_start_of_laws(tab)
    tab.click("Back to the match")
  }
}

test "every dialog opens at its heading, on any screen" {
  set_time_limit(3m)
  tab = open_match(touch_screen: (390, 664))
  for (width, height) in screens {
    tab.resize(width, height)
    for button in ["Laws of the game", "Leave the match"] {
      tab.tap(button)
      wait(1s)
      expect (width, height, shows_in_dialog(tab, css("dialog h2"))) == (width, height, true)
      tab.press("escape")
    }
  }
}
