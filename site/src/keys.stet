// Sees that the player's keys reach the turn, wherever the focus is.
import ./captain
import ./focus
import ./session

// Hears every key of a match. A control that has the focus keeps its own Enter and Space.
pub fn press(event: KeyEvent) {
  if event.in_text_field or event.ctrl or event.alt or event.meta { return }
  match event.key {
    "ArrowLeft" | "ArrowRight" if session.can_steer() and not event.shift => {
      event.prevent_default()
      captain.step(if event.key == "ArrowLeft" { -1 } else { 1 })
    }
    "Enter" if event.target_is_self => press_enter(event)
    " " => {}

    // The browser types the key in the box, once that has the focus.
    key if session.can_move(:home) and (key.char_count() == 1 or key == "Backspace") =>
      focus.hand_back()
    else => {}
  }
}

// Enter takes the kick, whoever's it is. One that's still held was meant for the button that had
// the focus before.
pub fn press_enter(event: KeyEvent) {
  if event.repeat { return }
  event.prevent_default()
  if session.can_move(:home) { session.kick() } else { session.defend() }
  focus.hand_back()
}
