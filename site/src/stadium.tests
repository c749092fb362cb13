import test_tabs { BrowserTab, css }
import ./helpers { at }
import ./playing { kick, open_match, settle, stand_still, text_of }

with test_tabs

test "the wind is announced before the player types" {
  expect text_of(open_match(), ".wind-sign") == "Wind +560 entries"
}

fn captain_post(tab: BrowserTab) -> Int {
  tab.value("Captain’s position").to_int() else panic("no post")
}

test "dragging on the pitch moves the captain, until the pointer is let go" {
  tab = open_match()
  tab.click("Give up the ball")
  settle()
  tab.point_at(css(".stadium"), 200.0, 150.0)
  tab.pointer_down()
  pressed_at = captain_post(tab)
  tab.point_at(css(".stadium"), 300.0, 150.0)
  tab.pointer_up()
  dropped_at = captain_post(tab)
  expect dropped_at > pressed_at
  tab.point_at(css(".stadium"), 400.0, 150.0)
  expect captain_post(tab) == dropped_at
}

test "the player can't move the rivals' defenders" {
  tab = open_match()
  before = tab.texts(css(".caption .words"))
  tab.click(css(".stadium"))
  expect tab.texts(css(".caption .words")) == before and tab.is_focused("Your word")
}

test "the arrow keys move the captain, and Enter lets the rivals kick" {
  tab = open_match()
  tab.click("Give up the ball")
  settle()
  start = captain_post(tab)
  for key in ["left", "left", "left", "right"] { tab.press(key) }
  expect captain_post(tab) == start - 100
  tab.press("enter")
  settle()
  expect text_of(tab, ".clock") == "9′"
}

test "the captain can get to the rivals' back pass, when no word goes forward" {
  tab = open_match()
  kick(tab, "lonesome")
  stand_still(tab, 1)
  tab.type("Captain’s position", "{at("media")}")
  stand_still(tab, 1)
  expect text_of(tab, ".feed li:first-child i") == "jig → jiggle +870 → media"
  expect text_of(tab, ".feed li:first-child .sentence") == "Woolf cuts out Murray’s kick."
}
