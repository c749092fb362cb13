// Starts and leaves matches, asking first if that would throw an unfinished one away.
import widgets/dialog
import ./fixture { Fixture }
import ./session

pub action to_start(fixture: Fixture) {
  skip if running

  if await may_abandon("Abandon the match that you were playing?") {
    session.start(fixture)
  } else {
    session.drop_challenge()
  }
}

pub action to_leave() {
  skip if running

  if await may_abandon("Abandon this match?") { session.leave() }
}

fn may_abandon(question: Str) -> Bool {
  if not session.is_under_way() { return true }
  await dialog.confirm(question, accept: "Abandon", decline: "Play on", is_destructive: true)
}
