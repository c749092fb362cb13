// The screen on which a match is played.
import icons { Icon }
import ./ask
import ./attack { Attack }
import ./breaks { Curtain, FullTime, Interval }
import ./defend { Defend }
import ./feed { Feed, Shout }
import ./focus
import ./laws { Laws }
import ./openings { Openings }
import ./playback
import ./scoreboard { Scoreboard }
import ./session
import ./shot_clock { ShotClock }
import ./sound
import ./stadium { Stadium }

pub view MatchScreen() {
  var is_reading_laws = false

  live has_dialog = @is_reading_laws or ask.to_leave.running

  // A dialog that closes would leave the focus on the button that opened it.
  task carry_on {
    run while not @has_dialog

    await next_draw()
    focus.hand_back()
  }

  // Someone who has come to the button by keyboard may want to press it again.
  fn toggle_sound(event: PointerEvent) {
    sound.toggle()
    if event.click_count > 0 { focus.hand_back() }
  }

  <header class="masthead">
    <h1>"The Dictionary Goalkeeper"</h1>
    <Scoreboard/>
    <div class="tools">
      <Tool label="Sound" aria-pressed={sound.is_on} on.click={toggle_sound(event)}>
        if sound.is_on { <Icon name={icons.volume_2}/> } else { <Icon name={icons.volume_x}/> }
      </Tool>
      <Tool label="Laws of the game" on.click={@is_reading_laws = true}>
        <Icon name={icons.book_open}/>
      </Tool>
      <Tool label="Leave the match" on.click={ask.to_leave()}><Icon name={icons.log_out}/></Tool>
    </div>
  </header>
  <Stadium
    turn={session.turn}
    aim={session.typed_aim}
    kicked={session.showing?.target}
    progress={playback.progress}
    is_steerable={session.can_steer()}
  >
    view clock() {
      if session.can_move(:home) and session.current.fixture.rival.seconds is some(seconds) {
        <ShotClock seconds={seconds} is_paused={@has_dialog}/>
      }
    }
    if session.landed is some(play) { <Shout play={play}/> }
    if session.is_stopped { <Curtain/> }
  </Stadium>
  <div class="dugout">
    if session.current.period() == :over {
      <FullTime/>
    } else if session.is_stopped {
      <Interval/>
    } else {
      if session.turn.team == :home { <Attack/> } else { <Defend/> }
      <Openings/>
    }
    <Feed/>
  </div>
  if @is_reading_laws { <Laws on.close={@is_reading_laws = false}/> }
}

view Tool(label: Str, children: view(), ...button) {
  <button class="ghost icon" aria-label={label} data-tip={label} ...>children()</button>
}
