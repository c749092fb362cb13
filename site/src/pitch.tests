// These measure the drawing in a real browser, against the entries that it stands for.
import test_tabs { BrowserTab, css, wait }
import ./page_steps { open_match, stand_still }
import ./samples { at }

with test_tabs

fn center(tab: BrowserTab, selector: Str) -> F64 {
  box = tab.bounding_box(css(selector))
  box.x + box.width / 2.0
}

// The entry that's drawn at `x`, going by the mown stripes of M and O, which are the seventh and
// eighth.
fn entry_at(tab: BrowserTab, x: F64) -> F64 {
  m = tab.bounding_box(css(".stripe:nth-of-type(7)")).x
  o = tab.bounding_box(css(".stripe:nth-of-type(8)")).x
  F64(at("macabre")) + (x - m) / (o - m) * F64(at("oaf") - at("macabre"))
}

fn is_at(tab: BrowserTab, x: F64, word: Str) -> Bool {
  (entry_at(tab, x) - F64(at(word))).abs() < 5.0
}

test "the ball, a defender's stretch and the landing spot are drawn at their entries" {
  tab = open_match()
  tab.type("Your word", "pencil")
  wait(1s)
  expect is_at(tab, center(tab, ".leather circle"), "mingle")
  expect is_at(tab, center(tab, ".pointer path"), "pencil")
  expect is_at(tab, center(tab, ".preview .spot"), "prolong")
  band = tab.bounding_box(css(".guarded.front"))
  expect is_at(tab, band.x, "overlord") and is_at(tab, band.x + band.width, "partridge")

  tab.press("enter")
  wait(2_500ms)
  expect is_at(tab, center(tab, ".leather circle"), "prolong")
}

test "the overview has the ball under the right letter" {
  tab = open_match()
  m = tab.bounding_box(css(".overview > svg:nth-of-type(13) rect"))
  expect m.x < center(tab, ".overview circle") < m.x + m.width
}

test "in a closing gale a flag stands on the words that score, and is big enough for a phone" {
  set_time_limit(120s)
  tab = open_match("shootout-pocket-1")
  tab.resize(each(1_280, 360), 740)

  // The words that score begin here, for the player and then for the rivals.
  (kicks, word) = each((0, "database"), (1, "tether"))
  stand_still(tab, kicks)
  wait(1s)
  gold = tab.bounding_box(css(".scoring rect"))
  expect is_at(tab, if kicks == 0 { gold.x } else { gold.x + gold.width }, word)
  lane = center(tab, ".scoring rect")
  cloth = tab.bounding_box(css(".flag path"))
  expect cloth.width >= 24.0 and cloth.height >= 24.0

  // It flies with the wind, away from the words that fall short.
  pole = if kicks == 0 { cloth.x } else { cloth.x + cloth.width }
  expect (pole - lane).abs() < 7.0
  for line in tab.bounding_boxes(css(".flag line")) {
    expect (line.x + line.width / 2.0 - lane).abs() < 1.0
  }
}
