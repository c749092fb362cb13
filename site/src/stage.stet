// A match as the page shows it. A move is made at once, but the turn that it was made in stays on
// show until the ball has come down.
import ./aim { Aim }
import ./defense { Defense }
import ./dictionary { Entry }
import ./field
import ./fixture { Fixture }
import ./game { Game, Move }
import ./turn { Play, Team, Turn }
import ./vocabulary { Word }

pub type Stage {
  pub readonly game: Game,
  pub readonly moves: List<Move>,  // Every move so far, which is what gets saved.
  pub readonly is_stopped: Bool,   // Play stops at the end of each period.
  // Where the player has sent the captain during this turn of the rivals'.
  pub readonly post: Entry? = none,
  next: Game? = none,  // The match after the play that's being shown.
}
  // The moves that get saved lead to this very match, with any play that's still being shown.
  claim identical(game.played(@game.fixture, @moves), some(@next else @game))
  // The player can't move the rivals' defenders.
  claim @post is none or @game.turn.team == :away
  // The play that's being shown was judged by the turn that's being shown.
  claim if @next is some(next) {
    next.follows(@game) and next.plays[@game.plays.size].turn == posted(@game.turn, @post)
  }

pub fn Stage.new(fixture: Fixture) -> Stage {
  claim result.game.fixture == fixture and result.moves.is_empty() and result.is_fresh()

  Stage { game: Game(fixture), moves: [], is_stopped: false }
}

// Picks a match up from its moves. It's none if the rules refuse one of them.
pub fn resume(fixture: Fixture, moves: [Move]) -> Stage? {
  claim identical(result?.game, game.played(fixture, moves))
  claim if result is some(stage) { stage.moves == moves and stage.is_fresh() }

  resumed = try game.replay(fixture, moves)
  Stage { is_stopped: resumed.is_at_break(), game: resumed, moves }
}

// Nothing is in the air, the captain is in line, and play has stopped if a period has just ended.
spec fn Stage.is_fresh(self) -> Bool {
  @showing() is none and @turn() == @game.turn and @is_stopped == @game.is_at_break()
}

// A reload brings back the match as it stood after the latest move, even if that was in the air.
pub proof fn survives_a_reload(stage: Stage) {
  claim if resume(stage.game.fixture, stage.moves) returns reloaded {
    reloaded is some(again) and identical(again.game, stage.latest())
  }
}

// The ball, the wind and the defenders that the page draws.
pub fn Stage.turn(self) -> Turn {
  claim result.team == :away or result == @game.turn
  claim result == Turn {
    ..@game.turn,
    defense: Defense { ..@game.turn.defense, captain: result.defense.captain },
  }

  posted(@game.turn, @post)
}

fn posted(turn: Turn, post: Entry?) -> Turn {
  if post is some(entry) { turn.with_captain_at(entry) } else { turn }
}

pub fn Stage.showing(self) -> Play? {
  claim if result is some(play) {
    play.turn == @turn() and @latest().plays == @game.plays + [play]
  }

  claim if result is none { identical(@latest(), @game) }

  (try @next).plays.last()
}

// The match with every move that has been made, including one that's still being shown.
pub fn Stage.latest(self) -> read Game { @next else @game }

pub fn Stage.captain_post(self) -> Entry { @post else @game.turn.defense.captain.middle() }

pub fn Stage.preview(self, typed: Str) -> Aim { aim.assess(@turn(), typed) }

pub fn Stage.can_move(self, team: Team) -> Bool {
  claim result == (@game.is_turn_of(team) and @showing() is none and not @is_stopped)

  @game.is_turn_of(team) and @next is none and not @is_stopped
}

// No defender can stop one of the closing gales.
pub fn Stage.can_steer(self) -> Bool { @can_move(:away) and not @game.turn.is_closing_gale }

pub fn Stage.send_captain(edit self, post: Entry) {
  claim if old @can_steer() {
    @turn() == old @game.turn.with_captain_at(post) and @can_steer() and identical(@game, old @game)
  } else {
    identical(self, old self)
  }

  if @can_steer() { @post = post }
}

// Returns false if the word is refused, or it isn't the time to kick.
pub fn Stage.kick(edit self, typed: Str) -> Bool {
  claim result
    == old (@can_move(:home) and any target: Word {
      target.text() == aim.tidy(typed) and field.is_legal(@turn().ball, target)
    })

  claim if result { @has_played(old self) } else { identical(self, old self) }

  // What happens is what the preview said.
  claim if result {
    @showing() is some(play)
      and play.target is some(target)
      and old @preview(typed) == :legal(target, play.outcome())
  }

  @preview(typed) is :legal(target, _) and @can_move(:home) and @make(game.kick_to(target))
}

pub fn Stage.give_up(edit self) -> Bool {
  claim result == old @can_move(:home)
  claim if result { @has_played(old self) } else { identical(self, old self) }
  claim if result { @showing() is some(play) and play.target is none }

  @can_move(:home) and @make(:give_up)
}

// Lets the rivals kick, with the captain where he's shown.
pub fn Stage.defend(edit self) -> Bool {
  claim result == old @can_move(:away)
  claim if result { @has_played(old self) } else { identical(self, old self) }

  @can_move(:away) and @make(:defend(@captain_post()))
}

// A play is being shown, in the very turn that was on show before it was made.
spec fn Stage.has_played(self, before: Stage) -> Bool {
  identical(@game, before.game) and @showing() is some(play) and play.turn == before.turn()
}

fn Stage.make(edit self, move: Move) -> Bool {
  proved require @next is none
  proved require if move is :defend(post) { post == @captain_post() }

  @next = game.after(@game, move) else return false
  @moves.push(move)
  true
}

// Ends the showing of a play, and brings on the next turn.
pub fn Stage.move_on(edit self) {
  claim identical(@game, old @latest()) and @showing() is none
  claim if old @showing() is not none { @is_fresh() }

  if @next is some(next) {
    self = Stage { game: next, moves: @moves, is_stopped: next.is_at_break() }
  }
}

pub fn Stage.play_on(edit self) {
  claim identical(self, Stage { ..old self, is_stopped: false })

  @is_stopped = false
}
