import widgets/dialog
import widgets/tooltips
import ./views/clipboard { LineSheet }
import ./views/clock { ClockBar }
import ./views/equipment { Equipment }
import ./views/monitor { Monitor }
import ./play

view Page() {
  <div class="light page">
    <header class="masthead"><h1>"The Computer Says Twelve"</h1></header>
    <main class="floor">
      <ClockBar/>
      <div class="desk">
        <div class="stack"><Monitor/><Equipment/></div>
        if play.picked_line is some(line) {
          <LineSheet key={line.product} line={line}/>
        } else {
          <p class="empty">"Nothing is on sale. Stock a free bay."</p>
        }
      </div>
    </main>
    <dialog.ConfirmDialog/>
    <tooltips.Tooltips/>
  </div>
}
