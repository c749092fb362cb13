import ./helpers { at, sample_turn }

test "a rival has a legal word wherever the ball is" (rival: Rival, ball: Entry, seed: u32) {
  var rng = random.new(seed)
  turn = Turn { ..sample_turn(), goal: each(field.End.a, field.End.z), ball }
  target = rival.choose(turn, edit rng) else panic("no word was chosen")
  expect field.find_foul(ball, :entry(target)) is none
}

test "a rival who can't go forward passes back" {
  var rng = random.new(1)
  target = Rival.pocket.choose(Turn { ..sample_turn(), ball: at("zygote") }, edit rng)
  expect target is some(back) and back < at("zygote")
}

fn goals_in_100_shots(rival: Rival) -> Int {
  turn = Turn { ..sample_turn(), ball: at("thunder"), wind: 300 }
  var rng = random.new(1), goals = 0
  for _ in 0..100 {
    if rival.choose(turn, edit rng) is some(shot) and turn.outcome_of(shot) == :goal { goals += 1 }
  }

  goals
}

test "a bigger dictionary finds the goal more often" {
  goals = Rival.all.map(goals_in_100_shots)
  expect 0 < goals[0] < goals[1] < goals[2] < 100
}
