// The ball on the pitch, and the line that shows where a word would send it.
import ./aim { Aim }
import ./camera { Camera }
import ./dictionary { word }
import ./figures { Ball, Pin, Slip }
import ./flight
import ./squad { ball_y }
import ./turn { Turn }
import ./vocabulary { Word }

// `target` is the word that it has been kicked to, if it's in the air.
pub view MatchBall(camera: Camera, turn: Turn, target: Word?, progress: F64) {
  live point = if target is some(kicked) {
    flight.arc(camera, turn, kicked.place()).point(progress)
  } else {
    (camera.x_of(turn.ball), ball_y)
  }

  live below = if target is some(kicked) {
    flight.word_below(turn, kicked, progress)
  } else {
    Word.entry(turn.ball)
  }

  live carried = flight.carried(turn, progress)

  <Pin class="match-ball" x={@point.0} y={@point.1} is_instant={progress > 0.0}>
    <Ball spin={progress * 1_080.0 * F64(turn.goal.step)}/>
    if @below is some(below) {
      <Slip text={below.text()} x={@point.0} transform="translate(0 19)"/>
    }
    if @carried > 0 and @below is not none {
      <text class="carried" y="-26">"+{@carried.with_commas()}"</text>
    }
  </Pin>
}

pub view Preview(camera: Camera, turn: Turn, aim: Aim) {
  if aim is :legal(target, outcome) {
    path = flight.arc(camera, turn, target.place())
    <g class="preview" class.unsafe={not turn.is_good(outcome)}>
      <svg viewBox="0 0 100 100" preserveAspectRatio="none" overflow="visible">
        <path class="boot" d={path.rising_path()}/>
        <path class="breeze" d={path.falling_path()}/>
      </svg>
      <Pin x={path.peak} y={flight.peak_y} is_instant={true}>
        <Slip text={target.text()} x={path.peak}/>
      </Pin>
      <Pin x={path.end} y={ball_y} is_instant={true}>
        <ellipse class="spot" rx="15" ry="6"/>
        if outcome is :passed(entry) | :caught(entry, _) {
          <Slip text={word(entry)} x={path.end} transform="translate(0 22)"/>
        }
      </Pin>
    </g>
  }
}
