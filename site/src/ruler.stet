// The strip along the near touchline. It shows the kicker's range, and a ribbon leads from each
// segment in it to where the wind would put the ball.
import ./camera { Camera }
import ./dictionary { Entry }
import ./figures { Pin }
import ./ground { Stretched }
import ./lanes { Segment }
import ./turn { Turn }

const top = 90
const entries_a_tick = 100

pub view Ruler(camera: Camera, turn: Turn, typed_place: Entry?) {
  live ahead = lanes.segments_ahead(turn)

  <rect class="track" y="{top}%" width="100%" height="{100 - top}%"/>
  <Stretched camera={camera}>
    <g class="lanes {turn.team.name}" key={turn.ball}>
      for i, segment in @ahead key i {
        look: Literal = match segment.prospect {
          :open => "open"
          :guarded(_) => "shut"
          :goal => "scoring"
          :short => continue
        }
        <g class={look}>
          <polygon points={ribbon(turn, segment)}/>
          <rect
            x={segment.stretch.first}
            y={top}
            width={segment.stretch.size()}
            height={100 - top}
          />
        </g>
      }
    </g>
  </Stretched>
  if turn.is_closing_gale
      and @ahead.first_where(segment => segment.prospect == :goal) is some(segment) {
    <Flag key={turn.ball} x={camera.x_of(segment.stretch.middle())} facing={turn.goal.step}/>
  }
  <Ticks camera={camera}/>
  if typed_place is some(place) {
    <Pin class="pointer" x={camera.x_of(place).clamp(1.0, 99.0)} y={F64(top)} is_instant={true}>
      <path d="M0 5 L-8 -9 H8 Z"/>
    </Pin>
  }
}

fn ribbon(turn: Turn, segment: Segment) -> Text {
  (left, right) = (segment.stretch.first, segment.stretch.last + 1)
  (landed_left, landed_right) = (blown(turn, left), blown(turn, right))
  "{left},{top} {right},{top} {landed_right},{ground.bottom} {landed_left},{ground.bottom}"
}

// A ribbon stops at the goal line.
fn blown(turn: Turn, place: Int) -> Int {
  (place + turn.goal.step * turn.wind).clamp(0, dictionary.size)
}

// The words that score in a closing gale can be less than a pixel wide. A segment that was drawn
// much wider would take in words that miss, so a flag stands on them.
view Flag(x: F64, facing: Int) {
  <g class="flag">
    <line class="edge" x1="{x}%" x2="{x}%" y1="{top}%" y2="100%"/>
    <line x1="{x}%" x2="{x}%" y1="{top}%" y2="100%"/>
    <Pin x={x} y={F64(top)} is_instant={true}>
      <path d="M-5.25 0 V-42 H38 L29 -29 L38 -16 H5.25 V0" transform="scale({facing} 1)"/>
    </Pin>
  </g>
}

view Ticks(camera: Camera) {
  // A view that takes in a back pass has room for only every other tick.
  live spacing = if camera.is_wide() { 5 } else if camera.width > 3_600.0 { 2 } else { 1 }

  for tick in 0..=dictionary.size / entries_a_tick {
    if tick % @spacing != 0 { continue }
    entry = tick * entries_a_tick
    <Pin x={camera.x_of(entry)} y={F64(top + 100) / 2.0}>
      <text class="tick" class.minor={tick % 3 != 0} y="0.3em">
        {dictionary.word(entry).first_bytes(3)}
      </text>
    </Pin>
  }
}
