// The controls for the player's own kick.
import ./advice
import ./aim
import ./coach
import ./dictionary
import ./field
import ./focus
import ./letters
import ./session
import ./sight
import ./squad
import ./tiles { Tiles }

pub view Attack() {
  live ball = dictionary.word(session.turn.ball)
  live shared = letters.shared(@ball, aim.tidy(session.typed))
  live is_waiting = not session.can_move(:home)
  live said = advice.on_aim(session.turn, session.typed_aim, session.has_tried)

  task stay_in_sight {
    run while not @is_waiting
    restart on session.typed

    await sight.keep_turn_in_sight()
  }

  fn kick() {
    focus.hand_back()
    session.kick()
  }

  <section class="controls" aria-label="Your kick">
    <h2>
      "Your ball · {squad.name(:home, session.turn.kicker)} to kick toward {session.turn.goal.letter}"
    </h2>
    <div class="ball-word">
      <Tiles word={@ball} lit={@shared}/>
      <span class="tally" class.enough={@shared.size >= field.letters_needed}>
        "{min(@shared.size, field.letters_needed)} of {field.letters_needed}"
      </span>
    </div>
    <form on.submit={kick()}>
      <input
        id="word"
        class.long={session.typed.size > 12}
        aria-label="Your word"
        aria-describedby="advice"
        placeholder="your word"
        autofocus={not @is_waiting}
        autocomplete="off"
        autocapitalize="none"
        spellcheck="false"
        enterkeyhint="go"
        maxlength="24"
        readonly={@is_waiting}
        value={session.typed}
        on.input={session.set_typed(value)}
      />
      <button class="primary" aria-disabled={@is_waiting}>"Kick"</button>
    </form>
    <p id="advice" class="advice {@said.tone.name}-advice" role="status">{@said.text}</p>
    <div class="row">
      <Coach/>
      <button class="small" disabled={@is_waiting} on.click={session.give_up()}>
        "Give up the ball"
      </button>
    </div>
  </section>
}

view Coach() {
  live suggestion = coach.suggest(session.turn)

  fn ask() {
    session.ask_coach()
    focus.hand_back()
  }

  if session.is_coached and @suggestion is some(target) {
    <p role="status">"Coach: try " <b class="clue">{coach.clue(target.text())}</b></p>
  } else {
    <button
      class="small"
      disabled={not session.can_move(:home) or session.coach_calls_left == 0 or @suggestion is none}
      on.click={ask()}
    >
      "Ask the coach ({session.coach_calls_left} left)"
    </button>
  }
}
