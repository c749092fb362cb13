// How the player moves the captain on the rivals' turn.
//
// He moves for a click, a tap or a sideways drag on the stadium (`SteeringArea`), for his `Slider`,
// for an arrow key (`step`), and for a click on a gap. All of those go through `move_to`.
//
// He stays put for a pinch, a right click or the second half of a double click (`SteeringArea`),
// and for a swipe that scrolls the page (`undo_touch`).
import ./camera { Camera }
import ./dictionary { Entry }
import ./focus
import ./session
import ./squad

// An arrow key moves him by this many entries, since one at a time would take all day.
const stride = 50

// A finger that has gone this many pixels, and more across than down, is dragging and not
// scrolling.
const least_drag = 10.0

// His slider and the arrow keys take him as far as the edges of the picture.
live picture = camera.following(session.turn, none)
live leftmost = @picture.entry_at(0.0)
live rightmost = @picture.entry_at(100.0)

// However he's moved, the keys then go on from there.
pub fn move_to(post: Entry) {
  if not session.can_steer() { return }
  session.send_captain(post)
  focus.hand_back()
}

// `direction` is 1 for the right and -1 for the left.
pub fn step(direction: Int) {
  move_to((session.captain_post + direction * stride).clamp(@leftmost, @rightmost))
}

// Where he stood when a pointer last came down during this turn.
var post_before_touch: Entry? = none

task forget_touch {
  restart on session.current.turn

  @post_before_touch = none
}

pub fn begin_touch() { @post_before_touch = session.captain_post }

// The browser can take a touch over to scroll after the slider or a drag has already moved him.
pub fn undo_touch() {
  if @post_before_touch is some(post) { session.send_captain(post) }
}

// Sends him to the entry that's pointed at, in a picture that shows what `lens` sees.
pub view SteeringArea(lens: Camera, is_steerable: Bool, children: view(), ...div) {
  var press: PointerEvent? = none  // How the pointer went down, until it's let go.
  var is_dragging = false

  fn point(event: PointerEvent) {
    if is_steerable { move_to(lens.entry_at(event.x * 100.0 / event.width)) }
  }

  // This hears a mouse as it's pressed, and a finger only once that has turned out to be a tap.
  fn click_or_tap(event: PointerEvent) {
    // This leaves the focus on the word or the slider, so that Enter still kicks.
    event.prevent_default()

    // The first half of a double click may have been on a dialog that has since closed.
    if event.button == 0 and event.click_count <= 1 {
      @is_dragging = true
      point(event)
    }
  }

  fn begin_press(event: PointerEvent) {
    // A second finger makes it a pinch.
    @press = if event.button == 0 and @press is none { event } else { none }
    @is_dragging = false
  }

  fn follow_drag(event: PointerEvent) {
    start = @press else return
    if event.id != start.id { return }
    (across, down) =
      ((event.client_x - start.client_x).abs(), (event.client_y - start.client_y).abs())
    if across >= least_drag and across > down { @is_dragging = true }
    if @is_dragging { point(event) }
  }

  <div
    class.steerable={is_steerable}
    on.mousedown={click_or_tap(event)}
    on.pointerdown={begin_press(event)}
    on.pointermove={follow_drag(event)}
    on.pointerup={@press = none}
    on.pointercancel={@press = none}
    ...
  >
    children()
  </div>
}

pub view Slider(...input) {
  live name = squad.name(:home, :captain)
  live guarded = session.turn.defense.captain.label()

  <p>
    "They’ve seen your defenders and chosen a word. Guess where it will land, and drag {@name} there."
  </p>
  <label>
    <span>"{@name} guards " <i>{@guarded}</i></span>
    <input
      id="captain"
      type="range"
      aria-label="Captain’s position"
      aria-valuetext={@guarded}
      autofocus={session.can_steer()}
      disabled={not session.can_steer()}
      min={@leftmost}
      max={@rightmost}
      value={session.captain_post}
      on.input={move_to(value)}
      ...
    />
  </label>
}
