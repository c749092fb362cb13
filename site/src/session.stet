// The match that's being played, and what the player is doing in it.
import router
import ./aim
import ./coach
import ./dictionary { Entry }
import ./game { Game, Move }
import ./fixture { Fixture }
import ./report
import ./rivals { Rival }
import ./saved
import ./schedule { Format }
import ./sound
import ./turn { Play, Team }
import ./weather

pub var is_playing = false

// This stands idle until a match is started.
pub var current = Game(Fixture { format: :full, rival: :pocket, seed: 1 })

// Every move so far, which is what gets saved.
var moves: List<Move> = []

// Play stops at the end of each period.
pub var is_stopped = false

pub var typed = ""
pub var has_tried = false  // Whether Kick has been pressed on what's typed.

// The kicks on which the coach was asked, each given by how many came before it.
var coached: List<Int> = []

// Where the player has sent the captain during this turn of the rivals'.
var post: Entry? = none

// The play that's being shown. `current` stays as it was before it, until the showing is over.
pub var showing: Play? = none
pub var progress = 0.0

pub live landed = if @progress == 1.0 { @showing } else { none }
pub live plays = if @landed is some(play) { @current.plays + [play] } else { @current.plays }
pub live captain_post = @post else @current.turn.defense.captain.middle()

pub live turn = if @post is some(entry) {
  @current.turn.with_captain_at(entry)
} else {
  @current.turn
}

pub live is_coached = @coached.has(@current.plays.size)
pub live coach_calls_left = coach.calls_a_match - @coached.size
pub live typed_aim = aim.assess(@current.turn, @typed)

pub fn start(fixture: Fixture) {
  // A challenge that stayed in the address would be offered again after a reload.
  if router.query("match") is not none { router.replace("?") }

  begin_turn(Game(fixture))
  @is_playing = true
  @coached = []
  @moves = []
  save()
}

pub fn start_new(format: Format, rival: Rival) {
  start(Fixture { format, rival, seed: u32(Random.below(1_000_000)) })
}

pub fn leave() {
  make.stop()
  @is_playing = false
  saved.keep(saved.Match {})
}

fn save() {
  saved.keep(saved.Match { code: @current.fixture.code(), moves: @moves, coached: @coached })
}

// Picks the match up again after a reload, unless the address is a challenge to another.
task resume {
  if router.query("match") is not none { return }
  last = copy saved.last_match
  begin_turn(last.replay() else return)
  @moves = last.moves
  @coached = last.coached
  @is_playing = true
}

pub fn can_move(team: Team) -> Bool {
  @current.is_turn_of(team) and @showing is none and not @is_stopped
}

// No defender can stop one of the closing gales.
pub fn can_steer() -> Bool { can_move(:away) and @current.period() != :gale }

pub fn play_on() { @is_stopped = false }

pub fn set_typed(text: Str) {
  @typed = text
  @has_tried = false
}

pub fn send_captain(entry: Entry) {
  if can_steer() { @post = entry }
}

pub fn ask_coach() {
  if can_move(:home) and @coach_calls_left > 0 and not @is_coached {
    @coached.push(@current.plays.size)
    save()
  }
}

pub fn kick() {
  if @typed_aim is :legal(target, _) { make(:kick(target)) } else { @has_tried = true }
}

pub fn give_up() { make(:give_up) }

pub fn defend() { make(:defend(@captain_post)) }

action make(move: Move) {
  skip if running

  var next = copy @current
  next.make(move) catch _ { panic("the page offered a move that the rules refuse") }

  // The move is saved before it's shown, so that a reload can't take it back.
  @moves.push(move)
  save()
  if next.period() == :over {
    saved.add_result(next.fixture.rival, report.of(next.plays).result)
  }

  play = next.plays.last() else return
  @showing = play
  if play.target is not none {
    await fly(if weather.is_gale(play.turn.wind) { 4s } else { 2.2s })
  }

  @progress = 1.0
  sound.landing(play)
  await sleep(if play.outcome() is :passed(_) { 400ms } else { 1.6s })
  if next.is_at_break() { sound.whistle() }
  begin_turn(next)
}

fn fly(time: Duration) {
  sound.kick()
  var last_frame = await Window.next_frame()
  while @progress < 1.0 {
    now = await Window.next_frame()

    // A hidden tab gets no frames, so a long gap counts as a short one.
    @progress = min(@progress + min(now - last_frame, 250.0) / F64(time.ms()), 1.0)
    last_frame = now
  }
}

fn begin_turn(take next: Game) {
  @is_stopped = next.is_at_break()
  @current = next
  @showing = none
  @progress = 0.0
  @post = none
  set_typed("")
}
