import ./attack { Attack }
import ./defend { Defend }
import ./pitch { Pitch }
import ./scoreboard { Scoreboard }
import ./session

view Page() {
  <main class="page">
    <header class="masthead">
      <h1>"The Dictionary Goalkeeper"</h1>
      <Scoreboard/>
    </header>
    <div class="stadium">
      <Pitch
        turn={session.turn}
        aim={session.typed_aim}
        kicked={session.showing?.target}
        progress={session.progress}
      />
    </div>
    <div class="dugout">
      if session.current.is_turn_of(:home) { <Attack/> }
      if session.current.is_turn_of(:away) { <Defend/> }
    </div>
  </main>
}
