import ./samples { at, sample_turn, to }

const friendly = Fixture { format: :full, rival: :pocket, seed: 0 }

fn after(last: Play, kicks: Size = 1, seed: u32 = 0) -> Turn {
  var rng = random.new(seed)
  next_turn(friendly, kicks, last, edit rng)
}

fn is_central(turn: Turn) -> Bool { (turn.ball - dictionary.size / 2).abs() < 80 }

test "the player kicks off from the center, toward Z" (seed: u32) {
  var rng = random.new(seed)
  turn = first_turn(friendly, edit rng)
  expect turn.team == :home and turn.goal == :z and is_central(turn)
}

test "after a pass the same team kicks from where it landed, and the defenders close in" {
  turn = after(sample_turn().kick(to("noble")))
  expect turn.team == :home and turn.ball == at("noble") + 300 and turn.passes == 1
  expect turn.defense.front.size() == 500 * 47 / 100
}

test "a defender who catches the ball attacks the other way from there" {
  turn = after(Turn { ..sample_turn(), passes: 3 }.kick(to("money")))
  expect turn.team == :away
    and turn.goal == :a
    and turn.ball == at("money") + 300
    and turn.passes == 0
}

test "whoever won the ball kicks it, unless it's in his keeper's area" {
  expect after(sample_turn().kick(to("noble"))).kicker == sample_turn().receiver()
  expect after(sample_turn().kick(to("money"))).kicker == :front
  expect after(Turn { ..sample_turn(), ball: at("victory") }.give_up()).kicker == :keeper
}

test "a ball that's given up changes hands where it lies" {
  turn = after(sample_turn().give_up())
  expect turn.team == :away and turn.ball == at("melon")
}

test "the team that let in a goal kicks off" {
  scored = after(Turn { ..sample_turn(), ball: at("thunder"), wind: 900 }.kick(to("water")))
  expect scored.team == :away and is_central(scored)
  blundered = after(Turn { ..sample_turn(), ball: at("balance"), wind: 900 }.kick(to("able")))
  expect blundered.team == :home and is_central(blundered)
}

test "the rivals kick off the second half, toward Z" {
  turn = after(sample_turn().kick(to("noble")), kicks: 15)
  expect turn.team == :away and turn.goal == :z and is_central(turn)
}

test "in stoppage time each keeper has a gale" (seed: u32) {
  (kicks, team) = each((30, Team.away), (31, Team.home))
  turn = after(sample_turn().give_up(), kicks: kicks, seed: seed)
  expect turn.team == team and turn.kicker == :keeper and weather.is_gale(turn.wind)
  expect turn.is_closing_gale
}

fn gales_in_40_turns(ball: Entry) -> Int {
  last = Turn { ..sample_turn(), ball }.give_up()
  List.filled_by(40, seed => after(last, seed: u32(seed))).count(turn => weather.is_gale(turn.wind))
}

test "in open play, a keeper sometimes has a gale, and nobody else does" {
  expect 10 < gales_in_40_turns(at("victory")) < 30
  expect gales_in_40_turns(at("stream")) == 0
}

test "a keeper who has no entry to kick forward gets a breeze" {
  expect field.kicks_toward(:a, at("wax")).is_empty() and gales_in_40_turns(at("wax")) == 0
}
