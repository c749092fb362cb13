import ./field
import ./samples { at, extra_kicks, sample_turn }

expect clue("pencil") == "pe_ci_" and clue("cat") == "ca_"

test "the coach's word is legal, and is never caught" (
  goal: field.End,
  ball: Entry,
  wind: field.Wind,
) {
  turn = Turn { ..sample_turn(), goal, ball, wind }
  target = suggest(turn) else {
    expect field.kicks_toward(goal, ball).all(kick => turn.outcome_of(kick) is :caught(_, _))
    expect extra_kicks(turn).all(kick => turn.outcome_of(kick.place()) is :caught(_, _))
    return
  }

  expect turn.kick(target).outcome() is :passed(_) | :goal
}

test "the coach goes for goal when there's a way" {
  turn = Turn { ..sample_turn(), ball: at("thunder"), wind: 500 }
  expect suggest(turn) is some(shot) and turn.outcome_of(shot.place()) == :goal
}

test "the coach gives an extra word only if no entry works" {
  // Only what counts from "teller" goes far enough, and that has too few letters itself.
  turn = Turn { ..sample_turn(), goal: :a, ball: at("wording"), is_closing_gale: true }
  expect suggest(Turn { ..turn, wind: at("teller") + 1 })?.text() == "telling"
  expect suggest(Turn { ..turn, wind: at("teller") }) is none
  expect suggest(Turn { ..turn, wind: at("thinker") + 1 }) is some(:entry(_))
}
