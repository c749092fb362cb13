import ./samples { at }

test "a breeze is never a gale" (seed: u32) {
  var rng = random.new(seed)
  wind = breeze(edit rng)
  expect 200 <= wind <= 900 and not is_gale(wind)
}

test "a keeper's gale carries from ten to twenty entries the length of the field" (seed: u32) {
  (goal, ball) = each((End.z, at("balance")), (End.a, at("victory")))
  var rng = random.new(seed)
  wind = gale(goal, ball, edit rng) else panic("there's no gale")
  targets = field.kicks_toward(goal, ball)
  expect is_gale(wind)
  expect 10 <= targets.count(target => field.land(ball, target, wind) == :over(goal)) <= 20
}

test "there's no gale without an entry to kick to" {
  var rng = random.new(1)
  expect gale(:z, at("zygote"), edit rng) is none
}
