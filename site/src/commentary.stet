// Puts a play into words.
import ./coach
import ./dictionary { word }
import ./squad
import ./turn { Play }
import ./weather

// The kick in brief, as in "mingle → pencil +560 → prolong". For a ball that was given up,
// it's a word that would have worked.
pub fn route(play: Play) -> Text {
  ball = word(play.turn.ball)
  target = play.target else {
    missed = coach.suggest(play.turn) else return "{ball} had no way through"
    return "{ball} could have gone to {missed.text()}"
  }

  landing = match play.outcome() {
    :passed(entry) | :caught(entry, _) => word(entry)
    :goal | :own_goal | :given_up => "goal"
  }

  "{ball} → {target.text()} +{play.turn.wind.with_commas()} → {landing}"
}

pub fn sentence(play: Play) -> Text {
  team = play.turn.team
  kicker = squad.name(team, play.turn.kicker)
  is_gale = weather.is_gale(play.turn.wind)
  match play.outcome() {
    :passed(_) if is_gale => "{kicker}’s clearance drops short of the line."
    :passed(_) => "{kicker} finds a teammate."
    :caught(_, :keeper) => "{squad.name(team.other(), :keeper)} saves from {kicker}."
    :caught(_, role) => "{squad.name(team.other(), role)} cuts out {kicker}’s kick."
    :goal if play.turn.kicker == :keeper => "{kicker} scores from the other end of the dictionary!"
    :goal => "{kicker} scores!"
    :own_goal => "{kicker} puts it in the wrong net!"
    :given_up => "{kicker} is lost for words."
  }
}

// What's shouted across the pitch. An ordinary pass gets nothing.
pub fn headline(play: Play) -> Str? {
  match play.outcome() {
    :passed(_) => if weather.is_gale(play.turn.wind) { "Short!" } else { none }
    :caught(_, role) => if role == :keeper { "Saved!" } else { "Intercepted!" }
    :goal => if play.turn.kicker == :keeper { "Keeper’s goal!" } else { "Goal!" }
    :own_goal => "Own goal!"
    :given_up => "Tackled!"
  }
}
