import ./samples { at, sample_turn, to }
import ./turn { Turn }

test "a report counts only what the player did" {
  pass = sample_turn().kick(to("noble"))
  keepers_goal =
    Turn { ..sample_turn(), ball: at("balance"), kicker: :keeper, wind: 11_000 }.kick(to("clean"))
  theirs = Turn { ..sample_turn(), team: :away }
  their_goal = Turn { ..keepers_goal.turn, team: :away, wind: 12_000 }.kick(to("clean"))
  plays = [
    pass,
    sample_turn().kick(to("money")),
    theirs.kick(to("noble")),
    theirs.kick(to("money")),
    pass,
    keepers_goal,
    their_goal,
  ]
  expect of(plays) == Report {
    result: :drawn,
    passes: 2,
    interceptions: 1,
    keepers_goals: 1,
    longest: keepers_goal,
  }

  expect of([keepers_goal]).result == :won and of([their_goal]).result == :lost
  expect of([]).longest is none
}

expect gain(sample_turn().kick(to("noble"))) == at("noble") + 300 - at("melon")
expect gain(sample_turn().kick(to("lemon"))) == at("lemon") - 300 - at("melon")

test "a back pass isn't the longest kick, even if it's the only one" {
  back_pass = sample_turn().kick(to("lemon"))
  expect back_pass.outcome() is :passed(_)
  expect of([back_pass]).longest is none
}
