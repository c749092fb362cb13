// The pitch with all that surrounds it.
import ./aim { Aim }
import ./camera
import ./captain { SteeringArea }
import ./overview { Overview }
import ./pitch { Pitch }
import ./signs { WindSign }
import ./stands { Gusts, Stands }
import ./turn { Turn }
import ./vocabulary { Word }

// `kicked` is the word that the ball is flying to, and `progress` runs from 0 to 1 as it does. The
// clock goes beside the wind, and the children are laid on top.
pub view Stadium(
  turn: Turn,
  aim: Aim,
  kicked: Word?,
  progress: F64,
  is_steerable: Bool = false,
  clock: view(),
  children: view(),
) {
  live lens =
    camera.following(turn, if aim is :legal(target, _) { target.place() } else { kicked?.place() })
  live has_scored = progress == 1.0
    and kicked is some(target)
    and turn.outcome_of(target.place()) is :goal | :own_goal

  <SteeringArea id="stadium" class="stadium" lens={@lens} is_steerable={is_steerable}>
    <div class="signs"><WindSign turn={turn}/>clock()</div>
    <Overview camera={@lens} ball={turn.ball}/>
    <Stands is_cheering={@has_scored}/>
    <Pitch camera={@lens} turn={turn} aim={aim} kicked={kicked} progress={progress}/>
    <Gusts turn={turn}/>
    children()
  </SteeringArea>
}
