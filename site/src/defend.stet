// The controls for the rivals' kick, where the player guesses where it will come down.
import ./camera
import ./dictionary
import ./session
import ./squad
import ./tiles { Tiles }

// An arrow key moves the captain by this many entries, since one at a time would take all day.
const stride = 50

pub view Defend() {
  live lens = camera.following(session.turn, none)
  live is_waiting = not session.can_move(:away)
  live captain = squad.name(:home, :captain)
  live guarded = session.turn.defense.captain.label()

  fn step(entries: Int) {
    session.send_captain(
      (session.captain_post + entries).clamp(@lens.entry_at(0.0), @lens.entry_at(100.0))
    )
  }

  <section class="controls" aria-label="Their kick">
    <h2>
      "Their ball · {squad.name(:away, session.turn.kicker)} to kick toward {session.turn.goal.letter}"
    </h2>
    <Tiles word={dictionary.word(session.turn.ball)}/>
    <p>"They’ve chosen their word. Move {@captain} to where you think it will land."</p>
    <label>
      <span>"{@captain} guards " <i>{@guarded}</i></span>
      <input
        type="range"
        aria-label="Captain’s position"
        aria-valuetext={@guarded}
        autofocus={not @is_waiting}
        disabled={@is_waiting}
        min={@lens.entry_at(0.0)}
        max={@lens.entry_at(100.0)}
        value={session.captain_post}
        on.input={session.send_captain(value)}
        on.keydown.left.prevent={step(-stride)}
        on.keydown.right.prevent={step(stride)}
        on.keydown.enter={session.defend()}
      />
    </label>
    <div class="row">
      <button class="primary" disabled={@is_waiting} on.click={session.defend()}>
        "Let them kick"
      </button>
    </div>
  </section>
}
