// The list of open lanes: words to aim between when attacking, and gaps to close when defending.
import ./captain
import ./lanes { Opening }
import ./session
import ./turn { Turn }

pub view Openings() {
  live turn = session.current.turn
  live openings = lanes.openings(@turn)

  <section class="controls openings">
    <h2>
      if @turn.team == :home { "Open lanes · kick between" } else { "Gaps they can reach" }
    </h2>
    if @openings.is_empty() { <p class="muted">"There’s no open word ahead."</p> }
    <ul class.own={@turn.team == :home}>
      for opening in @openings key opening.stretch.first {
        if @turn.team == :home {
          <OwnLane opening={opening}/>
        } else {
          <Gap turn={@turn} opening={opening}/>
        }
      }
    </ul>
  </section>
}

view OwnLane(opening: Opening) {
  live is_aimed_at = session.typed_aim.place() is some(place) and opening.stretch.has(place)

  <li class="lane" class.scoring={opening.is_goal} class.chosen={@is_aimed_at}>
    <i>{opening.label(session.turn.ball)}</i>
    <small>
      "{opening.words.with_noun("word", "words")}{if opening.is_goal { " to score" } else { "" }}"
    </small>
  </li>
}

view Gap(turn: Turn, opening: Opening) {
  live words = opening.words.with_noun("word", "words")

  if opening.landings(turn) is some(gap) {
    <li>
      <button
        class="plain lane"
        class.chosen={gap.has(session.captain_post)}
        disabled={not session.can_move(:away)}
        on.click={captain.move_to(gap.middle())}
      >
        <i>{gap.label()}</i>
        <small>{@words}</small>
      </button>
    </li>
  } else {
    <li class="lane scoring"><i>"Your goal"</i><small>"{@words}, if they find one"</small></li>
  }
}
