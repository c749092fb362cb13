import ./samples { at, sample_turn, to }
import ./turn { Turn }

fn told(play: Play) -> Text { "{headline(play) else "-"} {sentence(play)}" }

test "each kind of play has its own words" {
  near_goal = Turn { ..sample_turn(), ball: at("thunder"), wind: 500 }
  in_goal = Turn { ..sample_turn(), ball: at("balance"), kicker: :keeper, wind: 11_000 }
  expect told(sample_turn().kick(to("noble"))) == "- Poe finds a teammate."
  expect told(sample_turn().kick(to("money"))) == "Intercepted! Murray cuts out Poe’s kick."
  expect told(sample_turn().give_up()) == "Tackled! Poe is lost for words."
  expect told(near_goal.kick(to("weather"))) == "Goal! Poe scores!"
  expect told(Turn { ..near_goal, wind: 300 }.kick(to("weather")))
    == "Saved! Webster saves from Poe."
  expect told(in_goal.kick(to("clean"))).starts_with("Keeper’s goal! Austen scores from")
  expect told(in_goal.kick(to("bale"))) == "Short! Austen’s clearance drops short of the line."
  expect told(in_goal.kick(to("able"))) == "Own goal! Austen puts it in the wrong net!"
  expect route(in_goal.kick(to("clean"))) == "balance → clean +11,000 → goal"
}

test "a ball that's given up had no way through only if no word of either kind worked" {
  turn = Turn { ..sample_turn(), goal: :a, ball: at("wording"), is_closing_gale: true }
  expect route(Turn { ..turn, wind: at("teller") + 1 }.give_up())
    == "wording could have gone to telling"
  expect route(Turn { ..turn, wind: at("teller") }.give_up()) == "wording had no way through"
}
