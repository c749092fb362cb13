import ./helpers { at, sample_turn }

expect clue("pencil") == "pe_ci_" and clue("cat") == "ca_"

test "the coach's word is legal, and is never caught" (
  goal: field.End,
  ball: Entry,
  wind: field.Wind,
) {
  turn = Turn { ..sample_turn(), goal, ball, wind }
  target = suggest(turn) else {
    expect field.kicks_toward(goal, ball).all(kick => turn.outcome_of(kick) is :caught(_, _))
    return
  }

  expect turn.kick(:entry(target)).outcome() is :passed(_) | :goal
}

test "the coach goes for goal when there's a way" {
  turn = Turn { ..sample_turn(), ball: at("thunder"), wind: 500 }
  expect suggest(turn) is some(shot) and turn.outcome_of(shot) == :goal
}
