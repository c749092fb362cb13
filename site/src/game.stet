// A whole match. The same fixture and the same moves always give the same match.
import json { Json }
import random { Rng }
import ./defense { Defense }
import ./dictionary { Entry }
import ./field
import ./fixture { Fixture }
import ./referee
import ./rivals { Rival }
import ./schedule { Period }
import ./turn { Play, Team, Turn }
import ./vocabulary { Word }

pub type Game {
  pub readonly fixture: Fixture,
  pub readonly turn: Turn,
  pub readonly plays: List<Play>,

  // The rivals choose their entry as their turn begins, so they can't dodge the player's captain.
  rival_entry: Entry?,
  rng: Rng,
}
  claim if @rival_entry is some(target) { field.is_legal(@turn.ball, :entry(target)) }
  claim if @rival_entry is some(target) { rivals.presses_on(@turn, target) }
  claim (@rival_entry is not none) == (@turn.team == :away)
  claim referee.is_on_schedule(@fixture.format, @plays.size, @turn) and referee.is_sound(@turn)
  claim @turn.passes <= @plays.size <= @fixture.format.length()
  claim every play in @plays { is_in_character(@fixture.rival, play) }

// Unabridged United show off on every kick. The other rivals never kick to an extra word.
spec fn is_in_character(rival: Rival, play: Play) -> Bool {
  if play.turn.team == :home { return true }
  if rival == :unabridged {
    play.target is some(target) and rivals.is_longest(play.turn.ball, target)
  } else {
    play.target is some(:entry(_))
  }
}

pub type OutOfTurn {}
pub type UnknownWord {}

pub fn Game.new(fixture: Fixture) -> Game {
  claim never panics
  claim result.fixture == fixture and result.plays.is_empty()

  var rng = random.new(fixture.seed)
  turn = referee.first_turn(fixture, edit rng)
  rival_entry = choose_for_rival(fixture, turn, edit rng)
  Game { fixture, turn, plays: [], rival_entry, rng }
}

pub fn Game.period(self) -> Period { @fixture.format.period(@plays.size) }

// Whether the latest kick ended a period.
pub fn Game.is_at_break(self) -> Bool {
  not @plays.is_empty() and @period() != @fixture.format.period(@plays.size - 1)
}

pub fn Game.is_turn_of(self, team: Team) -> Bool {
  claim result == (@plays.size < @fixture.format.length() and @turn.team == team)

  @period() != :over and @turn.team == team
}

pub fn goals(plays: [Play], team: Team) -> Int {
  claim result == plays.count(play => play.scores_for(team))

  plays.count(play => play.scorer() == team)
}

// An extra word is kept as it's spelled, so that adding others doesn't change a saved match.
pub type Move = kick(Entry) | kick_extra(Text) | give_up | defend(post: Entry)
pub Move is Json

pub fn kick_to(target: Word) -> Move {
  if target is :entry(entry) { :kick(entry) } else { :kick_extra(target.text()) }
}

pub fn Game.make(edit self, move: Move) {
  match move {
    :kick(entry) => @kick(:entry(entry))
    :kick_extra(text) => @kick(vocabulary.find(text) else fail UnknownWord {})
    :give_up => @give_up()
    :defend(post) => @defend(post)
  }
}

// The match that these moves lead to, or none if the rules refuse one of them.
pub spec fn played(fixture: Fixture, moves: [Move]) -> Game? {
  claim if result is some(game) { game.fixture == fixture and game.plays.size == moves.size }

  last = moves.last() else return Game(fixture)
  after(try played(fixture, moves[..moves.size - 1]), last)
}

// A claim can't call `make`, which edits its match, so it calls this.
pub fn after(game: Game, move: Move) -> Game? {
  claim never panics

  var next = copy game
  next.make(move) catch _ { return none }
  next
}

pub fn replay(fixture: Fixture, moves: [Move]) -> Game? {
  claim identical(result, played(fixture, moves))

  var game: Game? = Game(fixture)
  for at, move in moves {
    invariant identical(game, played(fixture, moves[..at]))

    if game is some(before) { game = after(before, move) }
  }

  game
}

// The player's kick.
pub fn Game.kick(edit self, target: Word) {
  claim succeeds == old (@is_turn_of(:home) and field.is_legal(@turn.ball, target))
  claim if fails { identical(self, old self) }

  // It's judged by the wind and the defenders that were announced before the word was typed.
  claim if succeeds {
    @follows(old self) and @plays[old @plays.size].turn == old @turn
  }

  claim if succeeds { @plays[old @plays.size].target == target }

  if not @is_turn_of(:home) { fail OutOfTurn {} }
  @record(@turn.kick(target))
}

pub fn Game.give_up(edit self) {
  claim succeeds == old @is_turn_of(:home)
  claim if succeeds { @follows(old self) } else { identical(self, old self) }
  claim if succeeds {
    @plays[old @plays.size].turn == old @turn and @plays[old @plays.size].target is none
  }

  if not @is_turn_of(:home) { fail OutOfTurn {} }
  @record(@turn.give_up())
}

// Sends the player's captain to `post`, and lets the rivals kick.
pub fn Game.defend(edit self, post: Entry) {
  claim succeeds == old @is_turn_of(:away)
  claim if succeeds { @follows(old self) } else { identical(self, old self) }
  claim if succeeds {
    @plays[old @plays.size].target is some(target) and old @rival_entry == target.place()
  }

  claim if succeeds {
    @plays[old @plays.size].turn == old @turn.with_captain_at(post)
  }

  if not @is_turn_of(:away) { fail OutOfTurn {} }
  chosen = @rival_entry else panic("the rivals choose an entry as their turn begins")
  @record(@turn.with_captain_at(post).kick(@fixture.rival.word_for(@turn.ball, chosen)))
}

fn Game.record(edit self, take play: Play) {
  proved require @period() != :over and play.turn.passes <= @plays.size
  proved require referee.is_on_schedule(@fixture.format, @plays.size, play.turn)
    and referee.is_sound(play.turn)
  proved require is_in_character(@fixture.rival, play)

  @turn = referee.next_turn(@fixture, @plays.size + 1, play, edit @rng)
  @rival_entry = choose_for_rival(@fixture, @turn, edit @rng)
  @plays.push(play)
}

fn choose_for_rival(fixture: Fixture, turn: Turn, edit rng: Rng) -> Entry? {
  if turn.team == :away { fixture.rival.choose(turn, edit rng) } else { none }
}

// It's the same match with one more play than `before`, and the earlier ones stand. Every defender
// has moved since it, and unless play has been restarted, the ball is where it came down.
pub spec fn Game.follows(self, before: Game) -> Bool {
  kicks = before.plays.size
  play = @plays.get(kicks) else return false
  @plays == before.plays + [play]
    and @fixture == before.fixture
    and defense.have_all_moved(play.turn.defense, @turn.defense)
    and (referee.is_restart(@fixture.format, kicks + 1) or referee.carries_on(play, @turn))
}
