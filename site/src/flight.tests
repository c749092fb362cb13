import ./samples { sample_turn }

test "a flight ends where the rules say that it lands" (
  ball: Entry,
  target: Entry,
  wind: field.Wind,
) {
  turn = Turn { ..sample_turn(), ball, wind }
  expect word_below(turn, :entry(target), 0.4) == :entry(target)
  match field.land(ball, target, wind) {
    :on(entry) => expect word_below(turn, :entry(target), 1.0) == :entry(entry)
    :over(_) => expect word_below(turn, :entry(target), 1.0) is none
  }
}

test "the ball leaves the ground, hangs over the word and comes down again" {
  path = Arc { start: 10.0, peak: 40.0, end: 70.0 }
  expect path.point(0.0) == (10.0, ball_y)
  expect path.point(0.4) == (40.0, peak_y)
  expect path.point(1.0) == (70.0, ball_y)
}
