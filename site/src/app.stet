import ./attack { Attack }
import ./defend { Defend }
import ./feed { Feed, Shout }
import ./openings { Openings }
import ./scoreboard { Scoreboard }
import ./session
import ./stadium { Stadium }

view Page() {
  <main class="page">
    <header class="masthead">
      <h1>"The Dictionary Goalkeeper"</h1>
      <Scoreboard/>
    </header>
    <Stadium
      turn={session.turn}
      aim={session.typed_aim}
      kicked={session.showing?.target}
      progress={session.progress}
      on.point={session.send_captain(value)}
    >
      if session.landed is some(play) { <Shout play={play}/> }
    </Stadium>
    <div class="dugout">
      if session.current.is_turn_of(:home) { <Attack/> }
      if session.current.is_turn_of(:away) { <Defend/> }
      <Openings/>
      <Feed/>
    </div>
  </main>
}
