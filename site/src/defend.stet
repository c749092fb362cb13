// The controls for the rivals' kick, where the player guesses where it will come down.
import ./camera
import ./dictionary
import ./keys
import ./session
import ./squad
import ./tiles { Tiles }

pub view Defend() {
  live kicker = squad.name(:away, session.turn.kicker)
  live is_closing_gale = session.current.period() == :gale
  live is_ready = session.can_move(:away)

  <section class="controls" aria-label="Their kick">
    <h2>"Their ball · {@kicker} to kick toward {session.turn.goal.letter}"</h2>
    <Tiles word={dictionary.word(session.turn.ball)}/>
    if @is_closing_gale {
      <p>"Nobody can stop this one. You can only hope that {@kicker} hasn’t found the word."</p>
    } else {
      <CaptainSlider/>
    }
    <div class="row">
      <button
        id="their-kick"
        class="primary"
        autofocus={@is_closing_gale and @is_ready}
        disabled={not @is_ready}
        on.click={session.defend()}
      >
        "Let them kick"
      </button>
    </div>
  </section>
}

view CaptainSlider() {
  live lens = camera.following(session.turn, none)
  live leftmost = @lens.entry_at(0.0)
  live rightmost = @lens.entry_at(100.0)
  live captain = squad.name(:home, :captain)
  live guarded = session.turn.defense.captain.label()

  <p>
    "They’ve seen your defenders and chosen a word. Guess where it will land, and drag {@captain} there."
  </p>
  <label>
    <span>"{@captain} guards " <i>{@guarded}</i></span>
    <input
      id="captain"
      type="range"
      aria-label="Captain’s position"
      aria-valuetext={@guarded}
      autofocus={session.can_steer()}
      disabled={not session.can_steer()}
      min={@leftmost}
      max={@rightmost}
      value={session.captain_post}
      on.input={keys.move_captain(value)}
      // An Enter that's still held was meant for the button that sent the focus here.
      on.keydown.enter={if not event.repeat { session.defend() }}
    />
  </label>
}
