// Sets up each turn: who has the ball and where, the wind, and the defenders.
import random { Rng }
import ./defense { Role, Stretch }
import ./dictionary { Entry }
import ./field { End }
import ./fixture { Fixture }
import ./letters
import ./schedule { Format }
import ./turn { Play, Team, Turn }
import ./weather

data Possession { team: Team, ball: Entry, kicker: Role = :front, passes: Size = 0 }

const home_cover = 30

// Defenders close in by this much with each pass, so no attack lasts for long.
const cover_a_pass = 12

pub fn first_turn(fixture: Fixture, edit rng: Rng) -> Turn {
  claim is_on_schedule(fixture.format, 0, result) and is_sound(result)

  announce(
    fixture,
    0,
    set_piece(fixture.format, 0, edit rng) else kickoff(:home, edit rng),
    edit rng,
  )
}

// Sets up the turn that follows `kicks` others, of which `last` was the last.
pub fn next_turn(fixture: Fixture, kicks: Size, last: Play, edit rng: Rng) -> Turn {
  proved require kicks > 0
  claim defense.have_all_moved(last.turn.defense, result.defense)
  claim is_restart(fixture.format, kicks) or carries_on(last, result)
  claim is_on_schedule(fixture.format, kicks, result)
  claim if is_on_schedule(fixture.format, kicks - 1, last.turn) and is_sound(last.turn) {
    is_sound(result)
  }

  possession = set_piece(fixture.format, kicks, edit rng) else play_on(last, edit rng)
  turn = announce(fixture, kicks, possession, edit rng)
  Turn { ..turn, defense: turn.defense.moved_from(last.turn.defense) }
}

// The second half, and each closing gale, starts afresh whatever came before it.
pub spec fn is_restart(format: Format, kicks: Int) -> Bool {
  kicks == format.open_kicks / 2 or kicks >= format.open_kicks
}

// The ball is kicked from where it came to rest, by the team that won it. After a goal, the team
// that let it in kicks off.
pub spec fn carries_on(last: Play, next: Turn) -> Bool {
  match last.outcome() {
    :passed(entry) => next.ball == entry and next.team == last.turn.team
    :caught(entry, _) => next.ball == entry and next.team != last.turn.team
    :given_up => next.ball == last.turn.ball and next.team != last.turn.team
    :goal => is_kickoff(next, last.turn.team.other())
    :own_goal => is_kickoff(next, last.turn.team)
  }
}

pub spec fn is_kickoff(turn: Turn, team: Team) -> Bool {
  turn.team == team and is_near_middle(turn.ball)
}

// What the schedule says of the turn that follows `kicks` others.
pub spec fn is_on_schedule(format: Format, kicks: Size, turn: Turn) -> Bool {
  turn.goal == format.goal_for(turn.team, kicks)
    and turn.is_closing_gale == (format.period(kicks) == :closing_gales)
    and match format.period(kicks) {
      :first_half => kicks != 0 or is_kickoff(turn, :home)
      :second_half => kicks != 15 or is_kickoff(turn, :away)
      :closing_gales => turn.team == format.gale_kicker(kicks) and weather.is_gale(turn.wind)
      :over => true
    }
}

// The defending keeper is on his line and inside his area. The other one kicks just when the ball
// is in his own area, and nobody else has a gale. A gale has a legal entry that scores.
pub spec fn is_sound(turn: Turn) -> Bool {
  turn.defense.keeper.has(turn.goal.entry_at(0))
    and turn.defense.keeper.size() <= field.penalty_area
    and (turn.kicker == :keeper) == turn.goal.opposite().has_in_area(turn.ball)
    and if weather.is_gale(turn.wind) {
      turn.kicker == :keeper and field.can_score(turn.goal, turn.ball, turn.wind)
    }
}

pub fn is_near_middle(entry: Entry) -> Bool { (entry - dictionary.size / 2).abs() < 80 }

// How far from his own line a keeper starts a closing gale. The build stops if that could put him
// outside his area, or on an entry like "ajar" that has no kick forward.
type GaleDepths = Stretch where suit_gales(:a, it) and suit_gales(:z, it)

const gale_depths: GaleDepths = Stretch { first: 100, last: 900 }

fn suit_gales(goal: End, depths: Stretch) -> Bool {
  claim result
    == every depth in depths.first..=depths.last { suits_gale(goal, gale_spot(goal, depth)) }

  for depth in depths.first..=depths.last {
    if not suits_gale(goal, gale_spot(goal, depth)) { return false }
  }

  true
}

fn suits_gale(goal: End, ball: Entry) -> Bool {
  goal.opposite().has_in_area(ball) and field.nearest_kick(goal, ball) is not none
}

fn gale_spot(goal: End, depth: Entry) -> Entry { good_entry_near(goal.opposite().entry_at(depth)) }

fn set_piece(format: Format, kicks: Size, edit rng: Rng) -> Possession? {
  claim if format.period(kicks) == :closing_gales {
    result is some(gale) and suits_gale(format.goal_for(gale.team, kicks), gale.ball)
  }

  if format.period(kicks) == :closing_gales {
    team = format.gale_kicker(kicks)
    depth = rng.between(gale_depths.first, gale_depths.last)
    return Possession { team, ball: gale_spot(format.goal_for(team, kicks), depth) }
  }

  if kicks == format.open_kicks / 2 { kickoff(:away, edit rng) } else { none }
}

fn play_on(last: Play, edit rng: Rng) -> Possession {
  team = last.turn.team
  match last.outcome() {
    :passed(ball) => Possession {
      team,
      ball,
      kicker: last.turn.receiver(),
      passes: last.turn.passes + 1,
    }
    :caught(ball, kicker) => Possession { team: team.other(), ball, kicker }
    :given_up => Possession { team: team.other(), ball: last.turn.ball }
    :goal => kickoff(team.other(), edit rng)
    :own_goal => kickoff(team, edit rng)
  }
}

// The build stops if a kickoff could be taken far from the middle of the field.
type CenterCircle = Stretch where keeps_kickoffs_central(it)

const center_circle: CenterCircle = Stretch {
  first: dictionary.size / 2 - 40,
  last: dictionary.size / 2 + 40,
}

fn keeps_kickoffs_central(starts: Stretch) -> Bool {
  claim result
    == every start in starts.first..=starts.last { is_near_middle(good_entry_near(start)) }

  for start in starts.first..=starts.last {
    if not is_near_middle(good_entry_near(start)) { return false }
  }

  true
}

fn kickoff(team: Team, edit rng: Rng) -> Possession {
  claim is_near_middle(result.ball)

  Possession { team, ball: good_entry_near(rng.between(center_circle.first, center_circle.last)) }
}

// Play restarts from an entry with plenty of letters to choose from.
fn good_entry_near(start: Entry) -> Entry {
  for entry in start..dictionary.size {
    word = dictionary.word(entry)
    if letters.shared(word, word).size >= 6 { return entry }
  }

  start
}

fn announce(fixture: Fixture, kicks: Size, possession: Possession, edit rng: Rng) -> Turn {
  Possession { team, ball, passes, .. } = possession
  goal = fixture.format.goal_for(team, kicks)
  kicker = if goal.opposite().has_in_area(ball) { Role.keeper } else { possession.kicker }

  // A gale only ever blows for a keeper. In open play he gets one half of the time.
  is_closing_gale = fixture.format.period(kicks) == :closing_gales
  is_stormy = kicker == :keeper and (is_closing_gale or rng.chance(0.5))
  gale = if is_stormy { weather.gale(goal, ball, edit rng) } else { none }
  wind = gale else weather.breeze(edit rng)

  usual_cover = if team == :home { fixture.rival.cover } else { home_cover }
  cover = min(usual_cover + passes * cover_a_pass, 90)
  lineup = defense.line_up(goal, ball, wind, cover, edit rng)
  Turn { team, goal, ball, wind, defense: lineup, kicker, passes, is_closing_gale }
}
