// The match that's being played, and what the player is doing in it.
import ./aim
import ./dictionary { Entry }
import ./game { Game }
import ./referee { Fixture }

pub var current = Game(Fixture { format: :full, rival: :pocket, seed: 1 })

pub var typed = ""
pub var has_tried = false

// Where the player has sent the captain during this turn of the rivals'.
var post: Entry? = none

pub live captain_post = @post else @current.turn.defense.captain.middle()
pub live turn = @current.turn.with_captain_at(@captain_post)
pub live typed_aim = aim.assess(@current.turn, @typed)

pub fn set_typed(text: Str) {
  @typed = text
  @has_tried = false
}

pub fn send_captain(entry: Entry) {
  if @current.is_turn_of(:away) { @post = entry }
}

pub fn kick() {
  :legal(target, _) = @typed_aim else {
    @has_tried = true
    return
  }

  @current.kick(target)
  begin_turn()
}

pub fn give_up() {
  @current.give_up()
  begin_turn()
}

pub fn defend() {
  @current.defend(@captain_post)
  begin_turn()
}

fn begin_turn() {
  set_typed("")
  @post = none
}
