import random
import ./rivals { Rival }
import ./samples { sample_turn }

test "the ball, the target and the landing are all in view" (
  goal: field.End,
  ball: Entry,
  wind: field.Wind,
  reach: i16,
) {
  target = (ball + Int(reach) % (field.range + 1)).clamp(0, dictionary.size - 1)
  if target == ball { return }
  camera = following(Turn { ..sample_turn(), goal, ball, wind }, target)
  for x in [
    camera.x_of(ball),
    camera.x_of(target),
    camera.x_of_landing(field.land(ball, target, wind)),
  ] {
    expect 5.0 < x < 95.0
  }
}

test "a point in the picture leads back to its entry" (entry: Entry) {
  camera = following(sample_turn(), none)
  expect camera.entry_at(camera.x_of(entry)) == entry
}

// The captain can be sent to any entry in view, and the view is chosen without the rivals' word.
fn shows_the_rivals_landing(turn: Turn, seed: u32) -> Bool {
  var rng = random.new(seed)
  target = Rival.pocket.choose(turn, edit rng) else panic("no entry was chosen")
  5.0 < following(turn, none).x_of_landing(field.land(turn.ball, target, turn.wind)) < 95.0
}

test "the rivals' kick comes down in the view that the player guesses from" (
  goal: field.End,
  ball: Entry,
  seed: u32,
) {
  wind = each(200, 900, 10_000)
  expect shows_the_rivals_landing(Turn { ..sample_turn(), goal, ball, wind }, seed)
}

// These are too rare to be drawn.
test "so does their kick from every entry that has none forward" {
  (goal, wind) = (each(field.End.a, field.End.z), each(200, 900))
  for ball in 0..dictionary.size {
    if field.nearest_kick(goal, ball) is none {
      expect shows_the_rivals_landing(Turn { ..sample_turn(), goal, ball, wind }, 1)
    }
  }
}
