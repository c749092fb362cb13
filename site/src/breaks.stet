// What's shown when play stops: at half time, before stoppage time, and at the end.
import browser
import ./ask
import ./commentary
import ./dictionary
import ./game
import ./report
import ./session

// Covers the stadium.
pub view Curtain() {
  live period = session.current.period()
  live result = report.of(session.plays).result

  <div class="curtain" role="status">
    if @period == :over and @result == :won { <Confetti/> }
    <strong>
      match @period {
        :first_half | :second_half => "Half time"
        :closing_gales => "Stoppage time"
        :over => "{@result.headline}"
      }
    </strong>
    <span>"{game.goals(session.plays, :home)} – {game.goals(session.plays, :away)}"</span>
  </div>
}

view Confetti() {
  <div class="confetti" aria-hidden="true">
    for n, chapter in dictionary.chapters key n {
      <b
        style.color="hsl({n * 47} 90% 72%)"
        style.animation-delay="{n * -830}ms"
        style.animation-duration="{2_600 + n * 370 % 1_500}ms"
      >
        {chapter.letter}
      </b>
    }
  </div>
}

pub view Interval() {
  <section class="controls">
    if session.current.period() == :closing_gales {
      <h2>"Here comes the storm"</h2>
      <p>
        "Each keeper gets one kick in a gale that runs the length of the dictionary. Yours is the last kick of the match."
      </p>
    } else {
      <h2>"Change ends"</h2>
      <p>
        "In the second half you kick toward A, so you’ll need words that come earlier in the alphabet."
      </p>
    }
    <div class="row">
      <button class="primary" autofocus on.click={session.play_on()}>"Continue"</button>
    </div>
  </section>
}

pub view FullTime() {
  live figures = report.of(session.plays)
  live fixture = session.current.fixture

  <section class="controls">
    <h2>"Your match"</h2>
    <dl class="stats">
      if @fixture.format == :full {
        <div><dt>"Passes"</dt><dd>"{@figures.passes}"</dd></div>
        <div><dt>"Interceptions"</dt><dd>"{@figures.interceptions}"</dd></div>
      }
      <div><dt>"Keeper’s goals"</dt><dd>"{@figures.keepers_goals}"</dd></div>
    </dl>
    if @figures.longest is some(play) {
      <p class="longest">
        "Longest kick, {report.gain(play).with_commas()} entries: " <i>{commentary.route(play)}</i>
      </p>
    }
    <div class="row">
      <button
        class="primary"
        autofocus
        on.click={ask.to_start(session.draw_fixture(@fixture.format, @fixture.rival))}
      >
        "Play again"
      </button>
      <button on.click={ask.to_leave()}>"Choose another match"</button>
      if @fixture.format == :shootout { <ShareButton code={@fixture.code()}/> }
    </div>
  </section>
}

// A shootout's starting entries and gales don't depend on how it's played, so a friend gets the
// very same ones.
view ShareButton(code: Str) {
  var notice = ""

  action copy_link() {
    skip if running

    link = "{window.location.origin}{window.location.pathname}?match={code}"
    @notice = if await Clipboard.write(link) {
      "Copied a link to the same five gales."
    } else {
      link
    }
  }

  <button on.click={copy_link()}>"Challenge a friend"</button>
  <span class="muted notice" role="status">{@notice}</span>
}
