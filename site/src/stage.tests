import ./samples { at }

// It begins on "mingle", with a wind of 560.
fn usual_match() -> Stage { Stage(Fixture { format: :full, rival: :pocket, seed: 1 }) }

test "a kick's turn stays on show until the stage moves on, and nothing else can be played" {
  var stage = usual_match()
  before = stage.turn()
  expect not stage.kick("moon") and stage.kick(" Pencil")
  expect stage.turn() == before and stage.moves == [:kick(at("pencil"))]
  expect not stage.kick("pencil") and not stage.give_up() and not stage.defend()
  stage.move_on()
  expect stage.turn().ball == at("prolong") and stage.can_move(:home)
}

test "the captain can't be moved once the rivals' kick is in the air" {
  var stage = usual_match()
  expect stage.give_up()
  stage.move_on()
  stage.send_captain(5_000)
  expect stage.defend()
  stage.send_captain(4_000)
  expect stage.turn().defense.captain.middle() == 5_000 and stage.moves.last() == :defend(5_000)
}
