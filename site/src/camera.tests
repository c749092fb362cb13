import ./helpers { sample_turn }

test "the ball, the word and the landing are all in view" (
  goal: field.End,
  ball: Entry,
  wind: field.Wind,
  reach: i16,
) {
  target = (ball + Int(reach) % (field.range + 1)).clamp(0, dictionary.size - 1)
  if target == ball { return }
  camera = following(Turn { ..sample_turn(), goal, ball, wind }, target)
  for x in [
    camera.x_of(ball),
    camera.x_of(target),
    camera.x_of_landing(field.land(ball, target, wind)),
  ] {
    expect 5.0 < x < 95.0
  }
}

test "a point in the picture leads back to its entry" (entry: Entry) {
  camera = following(sample_turn(), none)
  expect camera.entry_at(camera.x_of(entry)) == entry
}
