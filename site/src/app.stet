import widgets/tooltips
import ./views/clipboard { LineSheet }
import ./views/clock { ClockBar }
import ./views/monitor { Monitor }
import ./play

view Page() {
  <div class="light page">
    <header class="masthead"><h1>"The Computer Says Twelve"</h1></header>
    <main class="floor">
      <ClockBar/>
      <div class="desk">
        <Monitor/>
        if play.picked_line is some(line) { <LineSheet key={line.product} line={line}/> }
      </div>
    </main>
    <tooltips.Tooltips/>
  </div>
}
