// The controls for the rivals' kick, where the player guesses where it will come down.
import ./captain
import ./dictionary
import ./keys
import ./session
import ./squad
import ./tiles { Tiles }

pub view Defend() {
  live kicker = squad.name(:away, session.turn.kicker)
  live is_closing_gale = session.turn.is_closing_gale
  live is_ready = session.can_move(:away)

  <section class="controls" aria-label="Their kick">
    <h2>"Their ball · {@kicker} to kick toward {session.turn.goal.letter}"</h2>
    <Tiles word={dictionary.word(session.turn.ball)}/>
    if @is_closing_gale {
      <p>"Nobody can stop this one. You can only hope that {@kicker} hasn’t found the word."</p>
    } else {
      <captain.Slider on.keydown.enter={keys.press_enter(event)}/>
    }
    <div class="row">
      <button
        id="their-kick"
        class="primary"
        autofocus={@is_closing_gale and @is_ready}
        disabled={not @is_ready}
        on.click={session.defend()}
      >
        "Let them kick"
      </button>
    </div>
  </section>
}
