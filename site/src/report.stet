// What's said about a match once it's over.
import ./game
import ./lanes
import ./turn { Play }

pub table Result | headline: Str {
  won            | "You win!"
  drawn          | "It’s a draw"
  lost           | "You lose"
}

pub data Report {
  result: Result,
  passes: Int,
  interceptions: Int,
  keepers_goals: Int,
  longest: Play?,
}

// The figures are the player's own.
pub fn of(plays: [Play]) -> Report {
  spec scored = plays.count(play => play.scores_for(:home))
  spec conceded = plays.count(play => play.scores_for(:away))
  claim (result.result == :won) == (scored > conceded)
  claim (result.result == :lost) == (scored < conceded)

  // The longest kick is one of the player's that got through, and none of those gained more.
  claim if result.longest is some(longest) {
    plays.has(longest) and is_advance(longest) and gain(longest) > 0
  }

  claim every play in plays {
    if is_advance(play) {
      result.longest is some(longest) and gain(longest) >= gain(play)
    }
  }

  // A closing gale is never a pass, and it's the longest kick only if it scored.
  claim result.passes == plays.count(
    play => play.turn.team == :home
      and not play.turn.is_closing_gale
      and play.outcome() is :passed(_)
  )
  claim if result.longest is some(longest) and longest.turn.is_closing_gale {
    longest.scores_for(:home)
  }

  lead = game.goals(plays, :home) - game.goals(plays, :away)
  own = plays.filter(play => play.turn.team == :home)
  good = own.filter(play => play.turn.is_good(play.outcome()))
  Report {
    result: if lead > 0 { :won } else if lead < 0 { :lost } else { :drawn },
    passes: good.count(play => play.outcome() is :passed(_)),
    interceptions: plays.count(play => play.turn.team == :away and play.outcome() is :caught(_, _)),
    keepers_goals: own.count(play => play.turn.kicker == :keeper and play.outcome() == :goal),
    longest: good.filter(play => gain(play) > 0).max_by(gain),
  }
}

spec fn is_advance(play: Play) -> Bool {
  play.turn.team == :home and play.target is some(target) and lanes.gets_through(play.turn, target)
}

// How far forward the word and the wind took the ball together.
pub fn gain(play: Play) -> Int {
  target = play.target else return 0
  kicked = (target.place() - play.turn.ball) * play.turn.goal.step
  if kicked > 0 { kicked + play.turn.wind } else { kicked - play.turn.wind }
}
