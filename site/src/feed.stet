// The running commentary, and the shout that goes up after a kick.
import ./commentary
import ./session
import ./turn { Play }

pub view Feed() {
  <section class="controls feed">
    <h2>"Commentary"</h2>
    if session.plays.is_empty() {
      <p class="muted">"The referee checks the spelling, and we’re off."</p>
    }
    <ol aria-live="polite" aria-label="Commentary" tabindex="0">
      for kicks, play in reverse session.plays key kicks {
        <li class={play.turn.team.name} class.scored={play.scorer() is not none}>
          <span class="minute">{session.current.fixture.format.clock(kicks)}</span>
          <span class="sentence">{commentary.sentence(play)}</span>
          <i>{commentary.route(play)}</i>
        </li>
      }
    </ol>
  </section>
}

pub view Shout(play: Play) {
  if commentary.headline(play) is some(headline) {
    <div class="shout" class.scored={play.scorer() is not none}>
      <strong>{headline}</strong>
      <span>{commentary.sentence(play)}</span>
    </div>
  }
}
