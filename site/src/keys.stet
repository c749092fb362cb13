// Sees that the player's keys reach the turn, whatever they've just clicked.
import browser
import ./camera
import ./dictionary { Entry }
import ./session
import ./sight

// An arrow key moves the captain by this many entries, since one at a time would take all day.
const stride = 50

// Gives the focus to the control that this turn is played with. While a kick is being shown there's
// none, and the next turn's takes the focus by itself.
pub fn hand_back() {
  if session.can_move(:home) {
    Window.focus("word")
    Window.place_caret("word", session.typed)
    sight.show_turn()
  } else if session.can_move(:away) {
    // Scrolling to it could take the pitch from under a finger.
    control = document.query_selector(if session.can_steer() { "#captain" } else { "#their-kick" })
    if control?.as<HTMLElement>() is some(element) { element.focus(prevent_scroll: true) }
  }
}

// However the player moves the captain, the keys then go on from there.
pub fn move_captain(post: Entry) {
  if not session.can_steer() { return }
  session.send_captain(post)
  hand_back()
}

// Hears every key of a match, wherever the focus is. A button keeps its own Enter and Space.
pub fn press(event: KeyEvent) {
  if event.in_text_field or event.ctrl or event.alt or event.meta { return }
  match event.key {
    "ArrowLeft" | "ArrowRight" if session.can_steer() and not event.shift => {
      event.prevent_default()
      step(if event.key == "ArrowLeft" { -stride } else { stride })
    }
    "Enter" if event.target_is_self and not event.repeat => {
      event.prevent_default()
      if session.can_move(:home) { session.kick() } else { session.defend() }
    }
    " " => return

    // The browser types the key in the box, once that has the focus.
    key if session.can_move(:home) and (key.char_count() == 1 or key == "Backspace") => {}
    else => return
  }

  hand_back()
}

fn step(entries: Int) {
  lens = camera.following(session.turn, none)
  session.send_captain(
    (session.captain_post + entries).clamp(lens.entry_at(0.0), lens.entry_at(100.0))
  )
}
