// Saves the tab's match whenever it changes, and picks it up again.
import ./saved
import ./session

// A move that's still being shown is saved too, so that a reload can't take it back.
live snapshot = saved.Match {
  code: session.current.fixture.code(),
  moves: session.on_show.moves,
  coached: session.coached,
  pending: if session.showing is none { @pending } else { saved.Pending {} },
}

live pending = saved.Pending {
  has_played_on: session.current.is_at_break() and not session.is_stopped,
  post: session.on_show.post,
  typed: session.typed,
  seconds_used: session.seconds_used,
}

task save {
  run while session.has_match
  restart on @snapshot

  saved.keep(@snapshot)
}

// This runs as the page loads, and again after another page's save.
task resume {
  restart on saved.outside_saves

  pick_up()
}

pub fn pick_up() {
  session.close()
  last = copy saved.last_match
  session.open(
    last.replay() else return,
    coached: last.coached,
    typed: last.pending.typed,
    seconds_used: last.pending.seconds_used,
  )
}
