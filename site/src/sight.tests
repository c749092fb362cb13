// These measure what's on the screen without scrolling, in a real browser.
import test_tabs { BrowserTab, css }
import ./playing { open_on_touch_screen, press_letters, stand_still, text_of }

with test_tabs

// Those of the selectors whose element isn't wholly within a window of this height.
fn cut_off(tab: BrowserTab, height: Int, selectors: [Str]) -> List<Text> {
  selectors
    .filter(selector => {
      box = tab.bounding_box(css(selector))
      box.y.round() < 0.0 or (box.y + box.height).round() > F64(height)
    })
    .map(selector => "{selector}")
}

test "a short phone shows the wind, the clock and the box, and the pitch too if it's upright" {
  set_time_limit(120s)
  (width, height) = each((375, 553), (360, 560), (320, 568), (844, 340))
  var needed: List<Str> = [".wind-sign", ".shot-clock", "#word", ".advice"]
  if height > width { needed.push(".stadium") }
  tab = open_on_touch_screen("full-unabridged-2", width, height)
  expect text_of(tab, ".wind-sign") == "Wind +710 entries"
  expect cut_off(tab, height, needed) == []

  press_letters(tab, "midnight")
  expect text_of(tab, ".advice") == "Lands in the open on “operate”, 713 forward."
  expect cut_off(tab, height, needed) == []

  stand_still(tab, 1)
  while not tab.is_visible("Give up the ball") { stand_still(tab, 1) }
  expect cut_off(tab, height, needed) == []
}
