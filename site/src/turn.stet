// One turn: all that's announced before a kick, and what comes of it.
import ./defense { Defense, Role }
import ./dictionary { Entry }
import ./field { End, Wind }
import ./vocabulary { Word }

// The player is always the home team.
pub type Team = home | away

pub fn Team.other(self) -> Team {
  claim result != self

  if self == :home { :away } else { :home }
}

pub data Turn {
  team: Team,
  goal: End,  // The goal that `team` is attacking.
  ball: Entry,
  wind: Wind,
  defense: Defense,
  kicker: Role = :front,
  passes: Size = 0,  // How many passes in a row `team` has completed.

  // Any kick of a shootout, or either kick of stoppage time. Play doesn't go on from where it
  // lands.
  is_closing_gale: Bool = false,
}

// The teammate who runs onto a pass.
pub fn Turn.receiver(self) -> Role {
  match @kicker {
    :keeper | :front => :back
    :back => :captain
    :captain => :front
  }
}

pub fn Turn.with_captain_at(self, post: Entry) -> Turn {
  // The ball, the wind and the other defenders stay as they were.
  claim result == Turn { ..self, defense: Defense { ..@defense, captain: result.defense.captain } }

  // He covers the place that he's sent to, and no more grass than before.
  claim result.defense.captain.has(post)
  claim result.defense.captain.size() == @defense.captain.size()
  claim if post == @defense.captain.middle() { result == self }

  Turn { ..self, defense: Defense { ..@defense, captain: @defense.captain.moved_to(post) } }
}

pub type Outcome = passed(Entry) | caught(Entry, Role) | goal | own_goal | given_up

// `target` is the entry that the kick counts from.
pub fn Turn.outcome_of(self, target: Entry) -> Outcome {
  spec carried = if target > @ball { target + @wind } else { target - @wind }
  claim match result {
    :passed(entry) => entry == carried
      and every role: Role { not @defense.stretch(role).has(entry) }
    :caught(entry, role) => entry == carried and @defense.stretch(role).has(entry)
    :goal => if @goal == :z { carried >= dictionary.size } else { carried < 0 }
    :own_goal => if @goal == :z { carried < 0 } else { carried >= dictionary.size }
    :given_up => false
  }

  match field.land(@ball, target, @wind) {
    :over(end) => if end == @goal { :goal } else { :own_goal }
    :on(entry) => if @defense.guard_of(entry) is some(role) {
      :caught(entry, role)
    } else {
      :passed(entry)
    }
  }
}

// What an outcome is worth to the kicker's team.
pub type Verdict = open(Entry) | guarded(Entry, Role) | short(Entry) | goal | own_goal | given_up

// In a closing gale only a goal is worth anything, so a ball that comes down on the field is
// `short`, whoever is there.
pub fn Turn.verdict_on(self, outcome: Outcome) -> Verdict {
  match outcome {
    :passed(entry) | :caught(entry, _) if @is_closing_gale => :short(entry)
    :passed(entry) => :open(entry)
    :caught(entry, role) => :guarded(entry, role)
    :goal => :goal
    :own_goal => :own_goal
    :given_up => :given_up
  }
}

// Whether the kicker's team is any better off.
pub fn Turn.is_good(self, outcome: Outcome) -> Bool {
  claim result == (outcome == :goal or (outcome is :passed(_) and not @is_closing_gale))

  @verdict_on(outcome) is :open(_) | :goal
}

// A turn that has been taken. It has no target if the ball was given up.
pub type Play { pub readonly turn: Turn, pub readonly target: Word? }
  // Nothing can record an illegal kick, whichever team takes it.
  claim if @target is some(target) { field.is_legal(@turn.ball, target) }

pub fn Turn.kick(self, target: Word) -> Play {
  claim succeeds == field.is_legal(@ball, target)
  claim if succeeds { result.turn == self and result.target == target }

  if field.find_foul(@ball, target) is some(foul) { fail foul }
  Play { turn: self, target }
}

pub fn Turn.give_up(self) -> Play {
  claim result.turn == self and result.target is none

  Play { turn: self, target: none }
}

pub fn Play.outcome(self) -> Outcome {
  claim if @target is some(target) {
    result == @turn.outcome_of(target.place())
  } else {
    result == :given_up
  }

  if @target is some(target) { @turn.outcome_of(target.place()) } else { :given_up }
}

// The ball crosses the line that `team` is attacking.
pub spec fn Play.scores_for(self, team: Team) -> Bool {
  attacked = if team == @turn.team { @turn.goal } else { @turn.goal.opposite() }
  @target is some(target) and field.land(@turn.ball, target.place(), @turn.wind) == :over(attacked)
}

pub fn Play.scorer(self) -> Team? {
  // Nobody is given a goal, or denied one, except by the ball crossing the line that they attack.
  claim every team: Team { (result == team) == @scores_for(team) }

  match @outcome() {
    :goal => @turn.team
    :own_goal => @turn.team.other()
    :passed(_) | :caught(_, _) | :given_up => none
  }
}
