import ./game
import ./session
import ./squad

pub view Scoreboard() {
  live fixture = session.current.fixture
  live kicks = session.current.plays.size

  <div class="scoreboard" role="group" aria-label="Score">
    <span class="team home">{squad.home_title}</span>
    <span class="score">
      "{game.goals(session.plays, :home)} – {game.goals(session.plays, :away)}"
    </span>
    <span class="team away">{@fixture.rival.title}</span>
    <span class="clock">
      if session.current.period() == :over { "Full time" } else { {@fixture.format.clock(@kicks)} }
    </span>
  </div>
}
