// Moving the captain by mouse or by touch. The arrow keys and Enter are in keys.tests.
import test_tabs { BrowserTab, css, wait }
import ./page_steps {
  Told, captain_post, gap, guarded, kick, latest_play, open_match, open_rivals_turn, settle,
  stand_still,
}
import ./samples { at }

with test_tabs

test "dragging on the pitch moves the captain, until the pointer is let go" {
  tab = open_match()
  stand_still(tab, 1)
  tab.point_at(css(".stadium"), 200.0, 150.0)
  tab.pointer_down()
  pressed_at = captain_post(tab)
  tab.point_at(css(".stadium"), 300.0, 150.0)
  tab.pointer_up()
  dropped_at = captain_post(tab)
  expect dropped_at > pressed_at
  tab.point_at(css(".stadium"), 400.0, 150.0)
  expect captain_post(tab) == dropped_at
}

test "the player can't move the rivals' defenders" {
  tab = open_match()
  before = tab.texts(css(".caption .words"))
  tab.click(css(".stadium"))
  expect tab.texts(css(".caption .words")) == before and tab.is_focused("Your word")
}

test "the captain can get to the rivals' back pass, when no entry goes forward" {
  tab = open_match()
  kick(tab, "lonesome")
  stand_still(tab, 1)
  tab.type("Captain’s position", "{at("media")}")
  stand_still(tab, 1)
  expect latest_play(tab).route == "jig → jiggle +870 → media"
  expect latest_play(tab).sentence == "Woolf cuts out Murray’s kick."
}

// The rivals' turn on a phone, with Woolf where their kick will land.
fn open_guarding_highland(width: Int, height: Int) -> BrowserTab {
  tab = open_match(touch_screen: (width, height))
  stand_still(tab, 1)
  tab.tap(gap("hearten – ibex"))
  expect guarded(tab) == "hew – houseboat"
  tab
}

test "a swipe that scrolls the page leaves the captain where he was" {
  set_time_limit(120s)
  (width, height) = each((390, 664), (360, 640))
  tab = open_guarding_highland(width, height)
  before = tab.bounding_box(css(".stadium"))
  tab.finger_down(css(".stadium"), before.width * 0.75, 200.0)
  tab.finger_move(css(".stadium"), before.width * 0.75, 80.0)
  tab.finger_up()
  expect tab.bounding_box(css(".stadium")).y < before.y and guarded(tab) == "hew – houseboat"
  stand_still(tab, 1)
  expect latest_play(tab) == Told {
    sentence: "Woolf cuts out Murray’s kick.",
    route: "mingle → illusion +250 → highland",
  }
}

// Whether the captain's stretch is drawn this far across the stadium, once he has got there.
fn is_captain_at(tab: BrowserTab, x: F64) -> Bool {
  wait(1s)
  band = tab.bounding_box(css(".guarded.captain"))
  (band.x + band.width / 2.0 - tab.bounding_box(css(".stadium")).x - x).abs() < 2.0
}

test "a tap on the pitch moves the captain, and he follows a finger that's dragged sideways" {
  set_time_limit(120s)
  (width, height) = each((390, 664), (360, 640))
  tab = open_guarding_highland(width, height)
  across = tab.bounding_box(css(".stadium")).width
  tab.finger_down(css(".stadium"), across * 0.75, 200.0)
  tab.finger_up()
  expect is_captain_at(tab, across * 0.75)
  tab.finger_down(css(".stadium"), across * 0.75, 200.0)
  for share in [0.5, 0.25] {
    tab.finger_move(css(".stadium"), across * share, 200.0)
    expect is_captain_at(tab, across * share)
  }

  tab.finger_up()
  expect is_captain_at(tab, across * 0.25)
}

test "no touch that the browser takes over moves the captain, wherever it begins" {
  set_time_limit(3m)
  tab = open_guarding_highland(360, 640)
  post = captain_post(tab)
  start = each(css(".stadium"), css("input"), gap("keystone – lot"), css(".tiles"))
  (x, y) = (tab.bounding_box(start).width * 0.75, tab.bounding_box(start).height * 0.6)

  // Straight, slanting either way, and after a wobble that's too small for the browser to notice.
  for wobble in [0.0, 5.0, -11.0] {
    for slant in [0.0, 50.0, -50.0] {
      tab.scroll_by(start, 0.0, -2_000.0)
      top = tab.bounding_box(css(".stadium")).y
      tab.finger_down(start, x, y)
      if wobble != 0.0 { tab.finger_move(start, x + wobble, y) }
      tab.finger_move(start, x + slant, y - 140.0)
      tab.finger_up()
      expect tab.bounding_box(css(".stadium")).y < top
      expect (wobble, slant, guarded(tab), captain_post(tab))
        == (wobble, slant, "hew – houseboat", post)
    }
  }

  tab.finger_down(start, x, y)
  tab.cancel_touch()
  stand_still(tab, 1)
  expect latest_play(tab).sentence == "Woolf cuts out Murray’s kick."
}

test "the captain doesn't stir for a finger that has only landed, or for a right click" {
  set_time_limit(120s)
  tab = open_guarding_highland(390, 664)
  tab.finger_down(css(".stadium"), 280.0, 200.0)
  tab.finger_move(css(".stadium"), 283.0, 196.0)
  expect guarded(tab) == "hew – houseboat"
  tab.cancel_touch()
  tab.right_click(css(".stadium"))
  expect guarded(tab) == "hew – houseboat"
}

test "moving the captain doesn't scroll the pitch away" {
  set_time_limit(120s)
  tab = open_guarding_highland(375, 553)
  tab.scroll_by(css(".stadium"), 0.0, -2_000.0)
  top = tab.bounding_box(css(".stadium")).y
  for target in [css(".stadium"), gap("keystone – lot")] {
    tab.tap(target)
    expect tab.bounding_box(css(".stadium")).y == top
  }
}

test "a double click on a dialog's button doesn't reach the pitch behind it" {
  tab = open_rivals_turn()
  post = captain_post(tab)
  tab.click("Leave the match")
  expect tab.bounding_box("Play on").overlaps(tab.bounding_box(css(".pitch")))
  tab.double_click("Play on")
  expect captain_post(tab) == post
}

test "a pinch on the pitch doesn't move the captain" {
  set_time_limit(120s)
  tab = open_guarding_highland(390, 664)
  tab.finger_down(css(".stadium"), 160.0, 150.0)
  tab.finger_down(css(".stadium"), 220.0, 150.0, finger: 2)
  tab.finger_move(css(".stadium"), 100.0, 150.0)
  tab.finger_move(css(".stadium"), 280.0, 150.0, finger: 2)
  tab.finger_up()
  tab.finger_up(finger: 2)
  expect guarded(tab) == "hew – houseboat"
}

test "a tap or a sideways drag on the slider moves the captain" {
  set_time_limit(120s)
  tab = open_guarding_highland(390, 664)
  first = captain_post(tab)
  tab.finger_down(css("input"), 200.0, 12.0)
  tab.finger_up()
  tapped = captain_post(tab)
  tab.finger_down(css("input"), 200.0, 12.0)
  tab.finger_move(css("input"), 300.0, 12.0)
  tab.finger_up()
  expect first < tapped < captain_post(tab)
}

test "a touch that began in the turn before doesn't take the captain back there" {
  set_time_limit(120s)
  tab = open_match(touch_screen: (390, 664))
  stand_still(tab, 1)
  tab.click("Let them kick")
  tab.finger_down(css(".stadium"), 280.0, 200.0)
  settle()
  post = captain_post(tab)
  tab.cancel_touch()
  expect captain_post(tab) == post
}

test "the picture on a challenge's page doesn't move the captain of the match behind it" {
  tab = open_rivals_turn()
  post = captain_post(tab)
  tab.visit("/?match=full-pocket-2")
  tab.point_at(css(".stadium"), 200.0, 150.0)
  tab.pointer_down()
  tab.pointer_up()
  tab.visit("/")
  expect captain_post(tab) == post
}
