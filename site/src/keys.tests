// The keyboard, on either turn. These press keys wherever the focus is, as a player does.
import test_tabs { BoundingBox, BrowserTab, css }
import ./page_steps {
  Told, captain_post, gap, guarded, last_match_in, latest_play, open_match, open_rivals_turn,
  press_letters, reload_with, settle, stand_still, text_of,
}
import ./samples { at }

with test_tabs

// Clicks each of these in turn, or presses Escape.
fn take_steps(tab: BrowserTab, steps: Str) {
  for step in steps.split_text(", ") {
    if step == "escape" { tab.press("escape") } else { tab.click(step) }
  }
}

test "after a dialog or a button, the player carries on typing" {
  set_time_limit(120s)
  tab = open_match("full-unabridged-1")
  press_letters(tab, "pen")
  take_steps(
    tab,
    each(
      "Laws of the game, Back to the match",
      "Laws of the game, escape",
      "Leave the match, Play on",
      "Sound",
      "Kick",
    ),
  )
  press_letters(tab, "cil")
  tab.press("enter")
  settle()
  expect tab.count(css("dialog")) == 0
  expect latest_play(tab)
    == Told { sentence: "Johnson cuts out Poe’s kick.", route: "mingle → pencil +560 → prolong" }
}

// Clicks a place in the window, even if what's there is disabled or isn't a control.
fn click_on(tab: BrowserTab, box: BoundingBox) {
  page = tab.bounding_box(css("html"))
  tab.point_at(css("html"), box.x + box.width / 2.0 - page.x, box.y + box.height / 2.0 - page.y)
  tab.pointer_down()
  tab.pointer_up()
}

type Exit = escape | button | outside

fn Exit.close_any_dialog(self, tab: BrowserTab) {
  if tab.count(css("dialog")) == 0 { return }
  match self {
    :escape => tab.press("escape")
    :button => tab.click(if tab.is_visible("Play on") { "Play on" } else { "Back to the match" })
    :outside => {
      tab.point_at(css("dialog"), -20.0, 50.0)
      tab.pointer_down()
      tab.pointer_up()
    }
  }

  // A question stays until it's answered.
  if tab.is_visible("Play on") { tab.click("Play on") }
}

// Every button that doesn't end the turn, and some things that aren't buttons.
fn places_to_click(tab: BrowserTab, buttons: Str) -> List<BoundingBox> {
  tab.bounding_boxes(css("{buttons}, h1, .tiles, .feed h2"))
}

test "whatever is clicked on the player's turn, letters go after the word, and Enter kicks" {
  set_time_limit(3m)
  exit = each(Exit.all)
  tab = open_match("shootout-pocket-3", is_muted: true)

  // This leaves the coach's button disabled.
  if exit == :outside {
    for left in reverse 1..=3 {
      tab.click("Ask the coach ({left} left)")
      stand_still(tab, 2)
    }
  }

  for place in places_to_click(tab, "button:not(.row > :last-child)") {
    tab.type("Your word", "pe")
    if exit == :button { tab.press("home") }
    click_on(tab, place)
    exit.close_any_dialog(tab)
    press_letters(tab, "nc")
    expect tab.value("Your word") == "penc" and text_of(tab, ".advice") == "Keep typing…"

    click_on(tab, place)
    exit.close_any_dialog(tab)
    tab.press("enter")
    expect text_of(tab, ".advice") == "That isn’t in this dictionary."
  }
}

test "whatever is clicked on the rivals' turn, the arrows move the captain, and Enter lets them kick" {
  set_time_limit(3m)
  exit = each(Exit.all)
  tab = open_rivals_turn()
  save = last_match_in(tab)
  for place in places_to_click(tab, "header button") {
    reload_with(tab, save)
    click_on(tab, place)
    exit.close_any_dialog(tab)
    post = captain_post(tab)
    tab.press("left")
    expect captain_post(tab) == post - 50

    click_on(tab, place)
    exit.close_any_dialog(tab)
    tab.press("enter")
    expect tab.is_disabled("Let them kick")
  }
}

test "a turn that began behind a dialog has the keys once that's closed" {
  set_time_limit(120s)
  (code, kicks) = each(("full-pocket-1", 0), ("shootout-pocket-1", 0), ("shootout-pocket-1", 1))
  tab = open_match(code, is_muted: true)
  stand_still(tab, kicks)
  tab.click(if kicks == 0 { "Give up the ball" } else { "Let them kick" })
  tab.click(each("Laws of the game", "Leave the match"))
  settle()
  Exit.button.close_any_dialog(tab)
  if kicks == 0 {
    tab.press("enter")
    expect tab.is_disabled("Let them kick")
  } else {
    press_letters(tab, "pen")
    expect tab.value("Your word") == "pen"
  }
}

test "typing carries on after a challenge is turned down, or a reload" {
  tab = open_match("full-unabridged-1", is_muted: true)
  press_letters(tab, "pe")
  tab.visit("/?match=full-pocket-2")
  take_steps(tab, "Accept, Play on")
  press_letters(tab, "nc")
  tab.reload()
  press_letters(tab, "il")
  expect tab.value("Your word") == "pencil"
}

test "the keyboard can press the sound button again and again, and then type" {
  tab = open_match("full-unabridged-1", is_muted: true)
  for _ in 0..3 { tab.press("shift+tab") }
  for (key, is_on) in [("enter", "true"), ("space", "false")] {
    tab.press(key)
    expect tab.attribute("Sound", "aria-pressed") == is_on
  }

  press_letters(tab, "pen")
  expect tab.value("Your word") == "pen"
}

test "keys don't reach a match that's behind a dialog or a challenge" {
  set_time_limit(120s)
  tab = open_rivals_turn()
  before = tab.stored(:session, "match")
  match each("laws", "question", "challenge") {
    "laws" => tab.click("Laws of the game")
    "question" => tab.click("Leave the match")
    else => tab.visit("/?match=full-pocket-2")
  }

  tab.click(css("dialog h2, .entry h1"))
  for key in ["left", "enter"] { tab.press(key) }
  expect tab.stored(:session, "match") == before
}

fn hold_enter(tab: BrowserTab) {
  tab.key_down("enter")
  for _ in 0..3 { tab.key_repeat("enter") }
  tab.key_up("enter")
}

test "an Enter that's held to close the laws doesn't take a kick too" {
  set_time_limit(120s)
  (code, kicks) = each(("full-pocket-1", 0), ("full-pocket-1", 1), ("shootout-pocket-1", 1))
  tab = open_match(code, is_muted: true)
  stand_still(tab, kicks)
  press_letters(tab, "pencil")
  tab.click("Laws of the game")
  hold_enter(tab)
  settle()
  expect tab.count(css("dialog")) == 0 and tab.count(css(".sentence")) == kicks
}

test "the arrow keys move the captain, and Enter lets the rivals kick" {
  tab = open_match()
  stand_still(tab, 1)
  start = captain_post(tab)
  for key in ["left", "left", "left", "right"] { tab.press(key) }
  expect captain_post(tab) == start - 100
  tab.press("enter")
  settle()
  expect text_of(tab, ".clock") == "9′"
}

fn guarded_after(tab: BrowserTab, key: Str, presses: Int) -> Text {
  for _ in 0..presses { tab.press(key) }
  guarded(tab)
}

test "the arrow keys stop the captain at each edge of the picture" {
  set_time_limit(120s)
  tab = open_rivals_turn()
  expect guarded_after(tab, "left", 60) == "gel – godmother"
  expect guarded_after(tab, "left", 1) == "gel – godmother"
  expect guarded_after(tab, "right", 1) == "gift – graceful"
  expect guarded_after(tab, "right", 80) == "nice – objective"
  expect guarded_after(tab, "right", 1) == "nice – objective"
}

fn drag_to_highland(tab: BrowserTab) {
  tab.point_at(css(".stadium"), 600.0, 200.0)
  tab.pointer_down()
  tab.point_at(css(".stadium"), 259.0, 200.0)
  tab.pointer_up()
  expect (captain_post(tab) - at("highland")).abs() < 20
}

fn tab_to(tab: BrowserTab, target: Str) {
  for _ in 0..10 {
    if not tab.is_focused(target) { tab.press("tab") }
  }

  expect tab.is_focused(target)
}

fn said_after_enter(tab: BrowserTab) -> Text {
  tab.press("enter")
  settle()
  latest_play(tab).sentence
}

test "after a click on a gap, the arrows move the captain on, and Enter leaves him where he stands" {
  set_time_limit(120s)
  tab = open_rivals_turn()
  tab.click(gap("keystone – lot"))
  expect guarded(tab) == "latter – lifestyle"
  tab.press("left")
  expect guarded(tab) == "landfall – leopard"
  take_steps(tab, "Laws of the game, Back to the match")
  tab.press("right")
  expect guarded(tab) == "latter – lifestyle"
  drag_to_highland(tab)
  expect said_after_enter(tab) == "Woolf cuts out Murray’s kick."
}

test "Enter lets the rivals kick after a click on a gap" {
  tab = open_rivals_turn()
  tab.click(gap("hearten – ibex"))
  expect said_after_enter(tab) == "Woolf cuts out Murray’s kick."
}

test "choosing a gap by keyboard doesn't take the kick, and the next Enter does" {
  tab = open_rivals_turn()
  tab_to(tab, gap("hearten – ibex"))
  match each("enter", "space", "held") {
    "held" => hold_enter(tab)
    key => tab.press(key)
  }

  settle()
  expect guarded(tab) == "hew – houseboat" and tab.count(css(".sentence")) == 1
  expect said_after_enter(tab) == "Woolf cuts out Murray’s kick."
}

type Way = click_gap | press_gap | drag | tap_pitch | click_slider | arrow

fn Way.move_captain(self, tab: BrowserTab) {
  match self {
    :click_gap => tab.click(gap("keystone – lot"))
    :press_gap => tab.press_in(gap("indolent – jagged"), "space")
    :drag => drag_to_highland(tab)
    :tap_pitch => tab.tap(css(".stadium"))
    :click_slider => tab.click("Captain’s position")
    :arrow => tab.press("right")
  }
}

test "however the captain was last moved, and wherever the focus was, the keys go on from there" {
  set_time_limit(3m)
  way = each(Way.all)
  tab = open_rivals_turn()
  save = last_match_in(tab)
  for focus in ["Captain’s position", gap("maniac – marauder"), "Sound", css(".feed ol")] {
    reload_with(tab, save)
    tab.focus(focus)
    way.move_captain(tab)
    post = captain_post(tab)
    tab.press("left")
    expect captain_post(tab) == post - 50

    tab.focus(focus)
    way.move_captain(tab)
    left_at = captain_post(tab)
    tab.press("enter")
    expect last_match_in(tab).moves == [:give_up, :defend(left_at)]
  }
}

test "a turn has the keys as it begins, though a button was clicked while the last was shown" {
  tab = open_match(is_muted: true)
  take_steps(tab, "Give up the ball, Sound, Sound")
  settle()
  expect said_after_enter(tab) == "Murray finds a teammate."
}

test "the keyboard alone can open the laws and close them" {
  tab = open_match(is_muted: true)
  tab.focus("Laws of the game")
  hold_enter(tab)
  tab_to(tab, "Back to the match")
  tab.press(each("enter", "space"))
  expect tab.count(css("dialog")) == 0
    and tab.is_focused("Your word")
    and tab.value("Your word") == ""
}

test "Backspace reaches the word from a button" {
  tab = open_match()
  press_letters(tab, "pencilz")
  tab_to(tab, "Ask the coach (3 left)")
  tab.press("backspace")
  expect tab.is_focused("Your word") and tab.value("Your word") == "pencil"
  expect text_of(tab, ".advice") == "Lands in the open on “prolong”, 1,679 forward."
}
