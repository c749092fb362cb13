import widgets/dialog
import widgets/tooltips
import ./match_screen { MatchScreen }
import ./menu { Menu }
import ./session

view Page() {
  <main class="page">
    if session.is_playing { <MatchScreen/> } else { <Menu/> }
    <dialog.ConfirmDialog/>
    <tooltips.Tooltips/>
  </main>
}
