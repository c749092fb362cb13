// These press keys wherever the focus happens to be, as a player does.
import test_tabs { BrowserTab, css }
import ./playing { latest_play, open_match, press_letters, settle }

with test_tabs

// Clicks each of these in turn, or presses Escape.
fn take_steps(tab: BrowserTab, steps: Str) {
  for step in steps.split_text(", ") {
    if step == "escape" { tab.press("escape") } else { tab.click(step) }
  }
}

test "after a dialog or a button, the player carries on typing" {
  set_time_limit(120s)
  tab = open_match("full-unabridged-1")
  press_letters(tab, "pen")
  take_steps(
    tab,
    each(
      "Laws of the game, Back to the match",
      "Laws of the game, escape",
      "Leave the match, Play on",
      "Sound",
      "Kick",
    ),
  )
  press_letters(tab, "cil")
  tab.press("enter")
  settle()
  expect tab.count(css("dialog")) == 0
  expect latest_play(tab) == ["Johnson cuts out Poe’s kick.", "mingle → pencil +560 → prolong"]
}
