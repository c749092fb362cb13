import ./samples { at, sample_turn, to }

test "it's where the ball comes down that counts, and not the word that was typed" {
  turn = sample_turn()
  expect turn.defense.guard_of(at("noble")) == :front
  expect turn.kick(to("noble")).outcome() == :passed(at("noble") + 300)
  expect turn.defense.guard_of(at("money")) is none
  expect turn.kick(to("money")).outcome() == :caught(at("money") + 300, :front)
}

test "a foul isn't played" {
  expect sample_turn().kick(to("nook")) fails field.Foul.too_few_letters
  expect sample_turn().kick(to("solemn")) fails field.Foul.out_of_range
}

test "a shot that reaches the line scores, and the keeper has one that's an entry short" {
  to_the_line = dictionary.size - at("water")
  turn = Turn { ..sample_turn(), ball: at("thunder"), wind: to_the_line }
  expect turn.kick(to("water")).scorer() == :home
  expect Turn { ..turn, wind: to_the_line - 1 }.outcome_of(at("water"))
    == :caught(at("zygote"), :keeper)
}

test "a back pass that blows over the line scores for the other team" {
  turn = Turn { ..sample_turn(), ball: at("balance"), wind: 900 }
  expect turn.kick(to("able")).outcome() == :own_goal
  expect turn.kick(to("able")).scorer() == :away
}

expect sample_turn().give_up().scorer() is none
