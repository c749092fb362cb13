import widgets/dialog
import widgets/tooltips
import ./autosave
import ./captain
import ./keys
import ./match_screen { MatchScreen }
import ./menu { Menu }
import ./session

// No button throws an unfinished match away unless the player has just agreed to that.
claim before session.start(_) {
  dialog.confirm returned true or session.is_under_way returned false
}

claim before session.leave() {
  dialog.confirm returned true or session.is_under_way returned false
}

// Nothing gets around those, except to bring back the match that the tab has saved.
claim never uses session.open except [session.start, autosave.pick_up]
claim never uses session.close except [session.leave, autosave.pick_up]

view Page() {
  <main
    class="page"
    on.keydown={if session.is_playing { keys.press(event) }}
    // A touch that turns out to be a scroll or a pinch mustn't move the captain, wherever it began.
    on.pointerdown={captain.begin_touch()}
    on.pointercancel={captain.undo_touch()}
  >
    if session.is_playing { <MatchScreen/> } else { <Menu/> }
    <dialog.ConfirmDialog/>
    <tooltips.Tooltips/>
  </main>
}
