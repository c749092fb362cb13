// Scrolls the page so that the player can see the wind, the shot clock and the word box together.

// A phone's address bar comes and goes as the page is scrolled. It's never this high, and a
// keyboard always is.
const least_keyboard_height = 150

// Each of these scrolls only as far as it must, so where there isn't room for all, the later ones
// win.
pub fn show_turn() {
  for id in ["advice", "stadium", "word"] { Window.scroll_into_view(id) }
}

// Shows the turn now, and again whenever the phone is turned or its keyboard comes up.
pub fn keep_turn_in_sight() {
  show_turn()
  loop {
    (old_width, old_height) = Window.size()
    await Window.wait_for(["resize"])
    (width, height) = Window.size()
    if width != old_width or old_height - height >= least_keyboard_height { show_turn() }
  }
}
