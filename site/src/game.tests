import ./rivals { Rival }
import ./samples { at, to }

fn new_match(seed: u32 = 1) -> Game { Game(Fixture { format: :full, rival: :concise, seed }) }

// Makes any legal move, which `choice` picks.
fn make_a_move(edit game: Game, choice: Size) {
  turn = copy game.turn
  if turn.team == :away { return game.defend(choice % dictionary.size) }
  targets =
    field.kicks_toward(turn.goal, turn.ball) + field.kicks_toward(turn.goal.opposite(), turn.ball)
  if choice % 10 == 0 { game.give_up() } else { game.kick(:entry(targets[choice % targets.size])) }
}

fn play_out(fixture: Fixture) -> Game {
  var game = Game(fixture), choices = random.new(fixture.seed)
  while game.period() != :over { make_a_move(edit game, choices.below(100_000)) }

  game
}

// This works from the words themselves, and shares none of the rules' code.
fn obeys_the_brief(play: Play, rival: Rival) -> Bool {
  kicked = play.target else return play.turn.team == :home
  (from, typed) = (dictionary.word(play.turn.ball), kicked.text())
  target = dictionary.words.count(word => word <= typed) - 1
  carried = if typed > from { target + play.turn.wind } else { target - play.turn.wind }
  landed_right = match play.outcome() {
    :passed(entry) | :caught(entry, _) => entry == carried
    :goal | :own_goal => dictionary.words.get(carried) is none
    :given_up => false
  }

  landed_right
    and 1 <= (target - play.turn.ball).abs() <= 1_500
    and (play.turn.team == :home or rival == :unabridged or dictionary.words[target] == typed)
    and Set.of(from.bytes.filter(c => typed.bytes.has(c))).size >= 3
}

test "both teams obey the brief from the first kick to the last" (fixture: Fixture) {
  set_time_limit(120s)
  game = play_out(fixture)
  expect game.plays.size == fixture.format.length()
  expect game.plays.all(play => obeys_the_brief(play, fixture.rival))
}

test "extra words obey the brief too, and leave the match as their entries would" (
  fixture: Fixture,
) {
  set_time_limit(120s)
  var game = Game(fixture), choices = random.new(fixture.seed)
  while game.period() != :over {
    if game.turn.team == :away {
      game.defend(0)
      continue
    }

    target = Word.extra(choices.below(vocabulary.extras.size))
    by_entry = after(game, :kick(target.place()))
    game = after(game, kick_to(target)) else continue
    if by_entry is some(other) { expect other.turn == game.turn }
  }

  expect game.plays.all(play => obeys_the_brief(play, fixture.rival))
}

test "the same fixture and moves give the same match, and another seed gives another" {
  fixture = new_match().fixture
  expect play_out(fixture).plays == play_out(fixture).plays
  expect new_match(seed: 1).turn != new_match(seed: 2).turn
}

test "neither team can move out of turn" {
  var game = new_match()
  expect game.defend(0) fails OutOfTurn {}
  game.give_up()
  expect game.give_up() fails OutOfTurn {}
  expect game.kick(to("lemon")) fails OutOfTurn {}
}

test "nobody can move after the final whistle" {
  var game = play_out(new_match(seed: u32(each(1..5))).fixture)
  expect game.give_up() fails OutOfTurn {}
  expect game.defend(0) fails OutOfTurn {}
}

test "the captain catches a pass if he's sent to where it comes down" {
  var game = new_match()
  game.give_up()
  var second_try = copy game
  game.defend(0)
  :passed(landing) = game.plays[1].outcome() else panic("the rivals didn't complete their pass")
  second_try.defend(landing)
  expect second_try.plays[1].outcome() == :caught(landing, :captain)
  expect second_try.is_turn_of(:home)
}

test "a shootout has the same turns, however it's played" (rival: Rival, seed: u32) {
  fixture = Fixture { format: :shootout, rival, seed }
  var keen = Game(fixture), idle = Game(fixture)
  while keen.period() != :over {
    expect keen.turn == idle.turn
    if keen.is_turn_of(:home) {
      longest = field.kicks_toward(:z, keen.turn.ball).last() else panic("there's no kick")
      keen.kick(:entry(longest))
      idle.give_up()
    } else {
      keen.defend(keen.turn.defense.captain.middle())
      idle.defend(idle.turn.defense.captain.middle())
    }
  }

  expect goals(keen.plays, :home) == 5 and goals(idle.plays, :home) == 0
  expect goals(keen.plays, :away) == goals(idle.plays, :away)
}

// Sums up every entry, wind and defender of some matches, and who scored.
fn fingerprint(format: schedule.Format, rival: Rival, seeds: u32) -> u32 {
  var hash: u32 = 0
  for seed in 0..seeds {
    for play in play_out(Fixture { format, rival, seed }).plays {
      guarded = defense.Role.all.map(role => play.turn.defense.stretch(role).label())
      scorer = play.scorer()?.name else "nobody"
      told = "{play.turn.ball} {play.target?.place() else -1} {play.turn.wind} {guarded.join(" ")} {scorer}"
      for byte in told.bytes { hash = hash *% 31 +% u32(byte) }
    }
  }

  hash
}

// People keep links and send them on, so these numbers may only change along with words.txt.
test "a link gives the entries, winds, defenders and score that it always has" {
  set_time_limit(120s)
  expect Rival.all.map(rival => fingerprint(:full, rival, 5))
    == [651_060_012, 3_574_061_866, 3_886_816_870]
  expect Rival.all.map(rival => fingerprint(:shootout, rival, 10))
    == [2_265_681_225, 1_602_867_014, 404_878_214]
}
