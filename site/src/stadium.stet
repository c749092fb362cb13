// The pitch with all that surrounds it.
import ./aim { Aim }
import ./camera
import ./dictionary { Entry }
import ./overview { Overview }
import ./pitch { Pitch }
import ./stands { Gusts, Stands, WindSign }
import ./turn { Turn }
import ./vocabulary { Word }

// A finger that has gone this many pixels, and more across than down, is dragging and not
// scrolling.
const least_drag = 10.0

// `kicked` is the word that the ball is flying to, and `progress` runs from 0 to 1 as it does.
// `on.point` hears the entry that's clicked, tapped or dragged to. The clock goes beside the wind,
// and the children are laid on top.
pub view Stadium(
  turn: Turn,
  aim: Aim,
  kicked: Word?,
  progress: F64,
  is_steerable: Bool = false,
  on.point: Entry,
  clock: view(),
  children: view(),
) {
  var press: PointerEvent? = none  // How the pointer went down, until it's let go.
  var is_dragging = false

  live lens =
    camera.following(turn, if aim is :legal(target, _) { target.place() } else { kicked?.place() })
  live has_scored = progress == 1.0
    and kicked is some(target)
    and turn.outcome_of(target.place()) is :goal | :own_goal

  fn point(event: PointerEvent) { on.point(@lens.entry_at(event.x * 100.0 / event.width)) }

  fn follow(event: PointerEvent) {
    start = @press else return
    if event.id != start.id { return }
    (across, down) =
      ((event.client_x - start.client_x).abs(), (event.client_y - start.client_y).abs())
    if across >= least_drag and across > down { @is_dragging = true }
    if @is_dragging { point(event) }
  }

  <div
    id="stadium"
    class="stadium"
    class.steerable={is_steerable}
    // This hears a mouse as it's pressed, and a finger only once that has turned out to be a tap.
    on.mousedown={
      // This leaves the focus on the word or the slider, so that Enter still kicks.
      event.prevent_default()

      // The first half of a double click may have been on a dialog that has since closed.
      if event.button == 0 and event.click_count <= 1 {
        @is_dragging = true
        point(event)
      }
    }
    on.pointerdown={
      // A second finger makes it a pinch.
      @press = if event.button == 0 and @press is none { event } else { none }
      @is_dragging = false
    }
    on.pointermove={follow(event)}
    on.pointerup={@press = none}
    on.pointercancel={@press = none}
  >
    <div class="signs"><WindSign turn={turn}/>clock()</div>
    <Overview camera={@lens} ball={turn.ball}/>
    <Stands is_cheering={@has_scored}/>
    <Pitch camera={@lens} turn={turn} aim={aim} kicked={kicked} progress={progress}/>
    <Gusts turn={turn}/>
    children()
  </div>
}
