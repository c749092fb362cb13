// The players' names, and where each is drawn.
import ./defense { Role }
import ./dictionary { Entry }
import ./turn { Outcome, Team, Turn }

pub const home_title = "Wordsworth Wanderers"

// The home team are writers, and the rivals made dictionaries.
pub table name(team: Team, role: Role) -> Str {
  :home | :keeper  => "Austen"
  :home | :back    => "Twain"
  :home | :captain => "Woolf"
  :home | :front   => "Poe"
  :away | :keeper  => "Webster"
  :away | :back    => "Johnson"
  :away | :captain => "Roget"
  :away | :front   => "Murray"
}

// `y` is a percentage of the picture's height.
pub data Spot { entry: Entry, y: F64 }

pub const ball_y = 50.0

// While a kick is in the air, `outcome` says who has to run to meet it.
pub fn spot(turn: Turn, outcome: Outcome?, team: Team, role: Role) -> Spot {
  if team == turn.team {
    if outcome is some(:passed(entry)) and role == turn.receiver() {
      return Spot { entry, y: ball_y }
    }

    return attacking_spot(turn, role)
  }

  if outcome is some(:caught(entry, catcher)) and role == catcher {
    return Spot { entry, y: ball_y }
  }

  Spot { entry: turn.defense.stretch(role).middle(), y: defending_y(role) }
}

// The defenders are staggered so that their labels don't run into each other.
table defending_y(role: Role) -> F64 {
  :keeper  => 44.0
  :back    => 63.0
  :captain => 27.0
  :front   => 63.0
}

fn attacking_spot(turn: Turn, role: Role) -> Spot {
  if role == turn.kicker { return Spot { entry: turn.ball, y: ball_y } }
  if role == :keeper {
    return Spot { entry: turn.goal.opposite().entry_at(120), y: defending_y(:keeper) }
  }

  // The others spread out downwind, so that in a gale they are all over the field.
  lead = if role == turn.receiver() { turn.wind / 2 } else { turn.wind * (Int(role) - 1) / 5 }
  entry = (turn.ball + turn.goal.step * lead).clamp(0, dictionary.size - 1)
  Spot { entry, y: if role == turn.receiver() { 73.0 } else { 22.0 } }
}
