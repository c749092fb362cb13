// The pitch with all that surrounds it.
import ./aim { Aim }
import ./camera
import ./dictionary { Entry }
import ./overview { Overview }
import ./pitch { Pitch }
import ./stands { Gusts, Stands, WindSign }
import ./turn { Turn }
import ./vocabulary { Word }

// `kicked` is the word that the ball is flying to, and `progress` runs from 0 to 1 as it does.
// `on.point` hears the entry under the pointer while it's pressed. The clock goes beside the wind,
// and the children are laid on top.
pub view Stadium(
  turn: Turn,
  aim: Aim,
  kicked: Word?,
  progress: F64,
  is_steerable: Bool = false,
  on.point: Entry,
  clock: view(),
  children: view(),
) {
  var is_pressed = false

  live lens =
    camera.following(turn, if aim is :legal(target, _) { target.place() } else { kicked?.place() })
  live has_scored = progress == 1.0
    and kicked is some(target)
    and turn.outcome_of(target.place()) is :goal | :own_goal

  fn point(event: PointerEvent) { on.point(@lens.entry_at(event.x * 100.0 / event.width)) }

  <div
    id="stadium"
    class="stadium"
    class.steerable={is_steerable}
    // This leaves the focus on the word or the slider, so that Enter still kicks.
    on.mousedown={event.prevent_default()}
    on.pointerdown={
      @is_pressed = true
      point(event)
    }
    on.pointermove={if @is_pressed { point(event) }}
    on.pointerup={@is_pressed = false}
    on.pointercancel={@is_pressed = false}
  >
    <div class="signs"><WindSign turn={turn}/>clock()</div>
    <Overview camera={@lens} ball={turn.ball}/>
    <Stands is_cheering={@has_scored}/>
    <Pitch camera={@lens} turn={turn} aim={aim} kicked={kicked} progress={progress}/>
    <Gusts turn={turn}/>
    children()
  </div>
}
