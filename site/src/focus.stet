// Puts the focus back where the turn is played, whatever the player has just clicked.
import browser
import ./session
import ./sight

// While a kick is being shown there's no such control, and the next turn's takes the focus by
// itself.
pub fn hand_back() {
  if session.can_move(:home) {
    Window.focus("word")
    Window.place_caret("word", session.typed)
    sight.show_turn()
  } else if session.can_move(:away) {
    // Scrolling to it could take the pitch from under a finger.
    control = document.query_selector(if session.can_steer() { "#captain" } else { "#their-kick" })
    if control?.as<HTMLElement>() is some(element) { element.focus(prevent_scroll: true) }
  }
}
