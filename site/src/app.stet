import widgets/dialog
import widgets/tooltips
import ./keys
import ./match_screen { MatchScreen }
import ./menu { Menu }
import ./session

// No button throws an unfinished match away unless the player has just agreed to that.
claim before session.start(_) {
  dialog.confirm returned true or session.is_under_way returned false
}

claim before session.leave() {
  dialog.confirm returned true or session.is_under_way returned false
}

view Page() {
  <main
    class="page"
    on.keydown={if session.is_playing { keys.press(event) }}
    on.pointerdown={session.begin_touch()}
    on.pointercancel={session.undo_touch()}
  >
    if session.is_playing { <MatchScreen/> } else { <Menu/> }
    <dialog.ConfirmDialog/>
    <tooltips.Tooltips/>
  </main>
}
