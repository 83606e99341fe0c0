import widgets/dialog
import widgets/tooltips
import ./session
import ./views/ending_screen { EndingScreen }
import ./views/layout { BrowserLayout, Layout }
import ./views/title_screen { TitleScreen }
import ./views/workshop_screen { WorkshopScreen }

with Layout = BrowserLayout {}

// Starting over is the one thing that Undo can't take back.
claim before session.start_over(_) { dialog.confirm returned true }

view Page() {
  <div class="page light">
    if session.career.current is none {
      <TitleScreen/>
    } else if session.attempt.is_unveiled {
      <EndingScreen/>
    } else {
      <WorkshopScreen/>
    }
    <tooltips.Tooltips popup_class="hover-tip"/>
    <dialog.ConfirmDialog/>
  </div>
}
