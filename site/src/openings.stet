// Lists the player's lanes, to aim for when attacking, or the rivals' gaps, to close when
// defending.
import ./captain
import ./lanes { Lane }
import ./session
import ./turn { Turn }

pub view Openings() {
  live turn = session.current.turn
  live listed = lanes.open_lanes(@turn)

  <section class="controls openings">
    <h2>
      if @turn.team == :home { "Open lanes · kick between" } else { "Gaps they can reach" }
    </h2>
    if @listed.is_empty() { <p class="muted">"There’s no open word ahead."</p> }
    <ul class.own={@turn.team == :home}>
      for lane in @listed key lane.stretch.first {
        if @turn.team == :home {
          <OwnLane lane={lane}/>
        } else {
          <Gap turn={@turn} lane={lane}/>
        }
      }
    </ul>
  </section>
}

view OwnLane(lane: Lane) {
  live is_aimed_at = session.typed_aim.place() is some(place) and lane.stretch.has(place)

  <li class="lane" class.scoring={lane.is_goal} class.chosen={@is_aimed_at}>
    <i>{lane.label(session.turn.ball)}</i>
    <small>
      "{lane.words.with_noun("word", "words")}{if lane.is_goal { " to score" } else { "" }}"
    </small>
  </li>
}

view Gap(turn: Turn, lane: Lane) {
  live words = lane.words.with_noun("word", "words")

  if lane.landings(turn) is some(gap) {
    <li>
      <button
        class="plain lane"
        class.chosen={gap.has(session.captain_post)}
        disabled={not session.can_move(:away)}
        on.click={captain.move_to(gap.middle())}
      >
        <i>{gap.label()}</i>
        <small>{@words}</small>
      </button>
    </li>
  } else {
    <li class="lane scoring"><i>"Your goal"</i><small>"{@words}, if they find one"</small></li>
  }
}
