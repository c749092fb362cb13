// The screen on which a match is played.
import icons { Icon }
import widgets/dialog
import ./attack { Attack }
import ./defend { Defend }
import ./feed { Feed, Shout }
import ./openings { Openings }
import ./scoreboard { Scoreboard }
import ./session
import ./stadium { Stadium }

pub view MatchScreen() {
  <header class="masthead">
    <h1>"The Dictionary Goalkeeper"</h1>
    <Scoreboard/>
    <div class="tools">
      <button
        class="ghost icon"
        aria-label="Leave the match"
        title="Leave the match"
        on.click={ask_to_leave()}
      >
        <Icon name={icons.log_out}/>
      </button>
    </div>
  </header>
  <Stadium
    turn={session.turn}
    aim={session.typed_aim}
    kicked={session.showing?.target}
    progress={session.progress}
    on.point={session.send_captain(value)}
  >
    if session.landed is some(play) { <Shout play={play}/> }
  </Stadium>
  <div class="dugout">
    if session.current.is_turn_of(:home) { <Attack/> }
    if session.current.is_turn_of(:away) { <Defend/> }
    <Openings/>
    <Feed/>
  </div>
}

action ask_to_leave() {
  skip if running

  if await dialog.confirm(
    "Abandon this match?",
    accept: "Abandon",
    decline: "Play on",
    is_destructive: true,
  ) {
    session.leave()
  }
}
