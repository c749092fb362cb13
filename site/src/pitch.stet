// The picture of a turn: the ground, the stretches that are guarded, the players and the ball.
import ./aim { Aim }
import ./ball { MatchBall, Preview }
import ./camera { Camera }
import ./defense { Role }
import ./dictionary
import ./field { End }
import ./figures { Pin, Player }
import ./ground { Goal, Ground, Stretched }
import ./ruler { Ruler }
import ./squad
import ./turn { Outcome, Team, Turn }
import ./vocabulary { Word }

pub view Pitch(camera: Camera, turn: Turn, aim: Aim, kicked: Word?, progress: F64) {
  // Nobody runs for the ball until it's on its way down, or they would give the result away.
  live outcome = if progress > 0.65 {
    kicked.map(target => turn.outcome_of(target.place()))
  } else {
    none
  }

  <svg
    class="pitch"
    class.wide={camera.is_wide()}
    role="img"
    aria-label="The pitch, with the ball on {dictionary.word(turn.ball)}"
  >
    <Ground camera={camera}/>
    <Guarded camera={camera} turn={turn}/>
    for end in End.all { <Goal camera={camera} end={end}/> }
    <Ruler camera={camera} turn={turn} typed_place={aim.place()}/>
    <Players camera={camera} turn={turn} outcome={@outcome} is_kicked={kicked is not none}/>
    if kicked is none { <Preview camera={camera} turn={turn} aim={aim}/> }
    <MatchBall camera={camera} turn={turn} target={kicked} progress={progress}/>
  </svg>
}

view Guarded(camera: Camera, turn: Turn) {
  <Stretched camera={camera}>
    for role in Role.all {
      stretch = turn.defense.stretch(role)
      <rect
        class="guarded {turn.team.other().name} {role.name}"
        y={ground.top}
        width="1"
        height={ground.bottom - ground.top}
        style.transform="translateX({stretch.first}px) scaleX({stretch.size()})"
      />
    }
  </Stretched>
}

view Players(camera: Camera, turn: Turn, outcome: Outcome?, is_kicked: Bool) {
  for team in Team.all {
    is_attacking = team == turn.team
    facing = if is_attacking { turn.goal.step } else { -turn.goal.step }
    for role in Role.all {
      spot = squad.spot(turn, outcome, team, role)
      is_on_the_ball = spot.y == squad.ball_y
      <Pin x={camera.x_of(spot.entry)} y={spot.y}>
        // Whoever has the ball stands behind it.
        <g
          class="stance"
          style.transform="translateX({if is_on_the_ball { -22 * facing } else { 0 }}px)"
        >
          <Player
            team={team}
            is_keeper={role == :keeper}
            facing={facing}
            is_kicking={is_attacking and role == turn.kicker and is_kicked}
          />
        </g>
        if not is_attacking and not is_on_the_ball { <Caption turn={turn} role={role}/> }
      </Pin>
    }
  }
}

view Caption(turn: Turn, role: Role) {
  live stretch = turn.defense.stretch(role)

  <g class="caption">
    <text class="name" y="17">{squad.name(turn.team.other(), role)}</text>
    <text class="words" y="33">{@stretch.label()}</text>
  </g>
}
