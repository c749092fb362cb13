// The match that's being played, and what the player is doing in it.
import router
import ./aim
import ./coach
import ./dictionary { Entry }
import ./fixture { Fixture }
import ./playback
import ./report
import ./rivals { Rival }
import ./saved
import ./schedule { Format }
import ./stage { Stage }
import ./turn { Team }

// The match that the address offers. It's shown in place of any that the tab has.
pub live challenge = fixture.from_code(router.query("match") else "")

pub var has_match = false
pub live is_playing = @has_match and @challenge is none

// This stands idle until a match is started.
pub var on_show = Stage(Fixture { format: :full, rival: :pocket, seed: 1 })

pub var typed = ""
pub var has_tried = false  // Whether Kick has been pressed on what's typed.

// How long the shot clock has run during this turn.
pub var seconds_used: Size = 0

// The kicks on which the coach was asked, each given by how many came before it.
pub var coached: List<Int> = []

// While a play is being shown, `current` and `turn` stay as they were before it.
pub live current = @on_show.game
pub live turn = @on_show.turn()
pub live showing = @on_show.showing()
pub live is_stopped = @on_show.is_stopped
pub live captain_post = @on_show.captain_post()
pub live typed_aim = @on_show.preview(@typed)

pub live landed = if playback.progress == 1.0 { @showing } else { none }
pub live plays = if @landed is some(play) { @current.plays + [play] } else { @current.plays }
pub live is_coached = @coached.has(@current.plays.size)
pub live coach_calls_left = coach.calls_a_match - @coached.size

// Stage proves these. They're here to catch a value above that's taken from somewhere else.
tested claim if @showing is some(play) { play.turn == @turn }
tested claim @typed_aim == aim.assess(@turn, @typed)

// Whether this tab has a match that isn't over, on the screen or not.
pub fn is_under_way() -> Bool {
  claim result == (@has_match and @current.plays.size < @current.fixture.format.length())

  @has_match and @current.period() != :over
}

pub fn draw_fixture(format: Format, rival: Rival) -> Fixture {
  Fixture { format, rival, seed: u32(Random.below(1_000_000)) }
}

// A challenge that stayed in the address would be offered again after a reload.
pub fn drop_challenge() {
  if router.query("match") is not none { router.replace("?") }
}

pub fn start(fixture: Fixture) {
  drop_challenge()
  open(Stage(fixture))
}

pub fn leave() {
  close()
  saved.forget_match()
}

// Puts a match on show. One that's picked up from a save may be partway through a turn.
pub fn open(take stage: Stage, coached: [Int] = [], typed: Str = "", seconds_used: Size = 0) {
  show.stop()
  @on_show = stage
  @coached = coached
  @has_match = true
  begin_turn(typed: typed, seconds_used: seconds_used)
}

pub fn close() {
  show.stop()
  @has_match = false
}

fn begin_turn(typed: Str = "", seconds_used: Size = 0) {
  playback.rewind()
  set_typed(typed)
  @seconds_used = seconds_used
}

pub fn can_move(team: Team) -> Bool { @on_show.can_move(team) }
pub fn can_steer() -> Bool { @on_show.can_steer() }
pub fn play_on() { @on_show.play_on() }

pub fn set_typed(text: Str) {
  @typed = text
  @has_tried = false
}

pub fn use_a_second() { @seconds_used += 1 }
pub fn send_captain(entry: Entry) { @on_show.send_captain(entry) }

pub fn ask_coach() {
  if can_move(:home) and @coach_calls_left > 0 and not @is_coached {
    @coached.push(@current.plays.size)
  }
}

pub fn kick() {
  if @on_show.kick(@typed) { follow_move() } else { @has_tried = true }
}

pub fn give_up() {
  if @on_show.give_up() { follow_move() }
}

pub fn defend() {
  if @on_show.defend() { follow_move() }
}

// A result is counted before its last kick is shown, since a reload would skip the showing.
fn follow_move() {
  count_any_result()
  show()
}

fn count_any_result() {
  latest = @on_show.latest()
  if latest.period() == :over {
    saved.add_result(latest.fixture.rival, report.of(latest.plays).result)
  }
}

// Plays out the move that has just been made, and brings on the next turn.
action show() {
  skip if running

  play = @showing else panic("no move has been made")
  await playback.play_out(play, ends_period: @on_show.latest().is_at_break())
  @on_show.move_on()
  begin_turn()
}
