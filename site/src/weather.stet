// How hard the wind blows.
import random { Rng }
import ./dictionary { Entry }
import ./field { End, Wind }

const strongest_breeze = 900

// This is only how hard it blows, and can be true in open play. For the kicks in which only a goal
// counts, ask `Turn.is_closing_gale`.
pub fn is_gale(wind: Wind) -> Bool { wind > strongest_breeze }

pub fn breeze(edit rng: Rng) -> Wind {
  claim not is_gale(result)

  10 * rng.between(20, strongest_breeze / 10)
}

// A wind that carries just the few longest kicks over the line. It's none if no entry goes forward.
pub fn gale(goal: End, ball: Entry, edit rng: Rng) -> Wind? {
  claim (result is none) == every target: Entry { not field.is_kick_toward(goal, ball, target) }
  claim if result is some(wind) { field.can_score(goal, ball, wind) }

  // From a keeper's own area, it's always stronger than any breeze.
  claim if result is some(wind) and goal.opposite().has_in_area(ball) { is_gale(wind) }

  targets = field.kicks_toward(goal, ball)
  if targets.is_empty() { return none }
  scoring_entries = min(rng.between(10, 20), targets.size)
  shortest = targets[targets.size - scoring_entries]
  goal.depth_of(shortest) + 1
}
