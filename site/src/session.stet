// The match that's being played, and what the player is doing in it.
import router
import ./aim
import ./coach
import ./dictionary { Entry }
import ./fixture { Fixture }
import ./playback
import ./report
import ./rivals { Rival }
import ./saved
import ./schedule { Format }
import ./stage { Stage }
import ./turn { Team }

// The match that the address offers. It's shown in place of any that the tab has.
pub live challenge = fixture.from_code(router.query("match") else "")

var has_match = false
pub live is_playing = @has_match and @challenge is none

// This stands idle until a match is started.
var on_show = Stage(Fixture { format: :full, rival: :pocket, seed: 1 })

pub var typed = ""
pub var has_tried = false  // Whether Kick has been pressed on what's typed.

// How long the shot clock has run during this turn.
pub var seconds_used: Size = 0

// The kicks on which the coach was asked, each given by how many came before it.
var coached: List<Int> = []

// While a play is being shown, `current` and `turn` stay as they were before it.
pub live current = @on_show.game
pub live turn = @on_show.turn()
pub live showing = @on_show.showing()
pub live is_stopped = @on_show.is_stopped
pub live captain_post = @on_show.captain_post()
pub live typed_aim = @on_show.preview(@typed)

pub live landed = if playback.progress == 1.0 { @showing } else { none }
pub live plays = if @landed is some(play) { @current.plays + [play] } else { @current.plays }
pub live is_coached = @coached.has(@current.plays.size)
pub live coach_calls_left = coach.calls_a_match - @coached.size

// Stage proves these. They're here to catch a value above that's taken from somewhere else.
tested claim if @showing is some(play) { play.turn == @turn }
tested claim @typed_aim == aim.assess(@turn, @typed)

// Whether this tab has a match that isn't over, on the screen or not.
pub fn is_under_way() -> Bool {
  claim result == (@has_match and @current.plays.size < @current.fixture.format.length())

  @has_match and @current.period() != :over
}

pub fn draw_fixture(format: Format, rival: Rival) -> Fixture {
  Fixture { format, rival, seed: u32(Random.below(1_000_000)) }
}

// A challenge that stayed in the address would be offered again after a reload.
pub fn drop_challenge() {
  if router.query("match") is not none { router.replace("?") }
}

pub fn start(fixture: Fixture) {
  drop_challenge()
  show.stop()
  @on_show = Stage(fixture)
  clear_turn()
  @has_match = true
  @coached = []
}

pub fn leave() {
  show.stop()
  @has_match = false
  saved.keep(saved.Match {})
}

// A move that's still being shown is saved too, so that a reload can't take it back.
live snapshot = saved.Match {
  code: @current.fixture.code(),
  moves: @on_show.moves,
  coached: @coached,
  pending: if @showing is none { @pending } else { saved.Pending {} },
}

live pending = saved.Pending {
  has_played_on: @current.is_at_break() and not @is_stopped,
  post: @on_show.post,
  typed: @typed,
  seconds_used: @seconds_used,
}

task save {
  run while @has_match
  restart on @snapshot

  saved.keep(@snapshot)
}

// Picks the tab's match up after a reload or another page's save.
task resume {
  restart on saved.outside_saves

  show.stop()
  @has_match = false
  last = copy saved.last_match
  @on_show = last.replay() else return
  playback.rewind()
  @coached = last.coached
  set_typed(last.pending.typed)
  @seconds_used = last.pending.seconds_used
  @has_match = true
}

pub fn can_move(team: Team) -> Bool { @on_show.can_move(team) }
pub fn can_steer() -> Bool { @on_show.can_steer() }
pub fn play_on() { @on_show.play_on() }

pub fn set_typed(text: Str) {
  @typed = text
  @has_tried = false
}

pub fn use_a_second() { @seconds_used += 1 }
pub fn send_captain(entry: Entry) { @on_show.send_captain(entry) }

pub fn ask_coach() {
  if can_move(:home) and @coach_calls_left > 0 and not @is_coached {
    @coached.push(@current.plays.size)
  }
}

pub fn kick() {
  if @on_show.kick(@typed) { follow_move() } else { @has_tried = true }
}

pub fn give_up() {
  if @on_show.give_up() { follow_move() }
}

pub fn defend() {
  if @on_show.defend() { follow_move() }
}

// A result is counted before its last kick is shown, since a reload would skip the showing.
fn follow_move() {
  count_any_result()
  show()
}

fn count_any_result() {
  latest = @on_show.latest()
  if latest.period() == :over {
    saved.add_result(latest.fixture.rival, report.of(latest.plays).result)
  }
}

// Plays out the move that has just been made, and brings on the next turn.
action show() {
  skip if running

  play = @showing else panic("no move has been made")
  await playback.play_out(play, ends_period: @on_show.latest().is_at_break())
  @on_show.move_on()
  clear_turn()
}

fn clear_turn() {
  playback.rewind()
  @seconds_used = 0
  set_typed("")
}
