// The screen on which a year is played.
import ../play
import ./builders_desk { BuildersDesk }
import ./clipboard { LineSheet }
import ./clock_bar { ClockBar }
import ./equipment { Equipment }
import ./marge { Marge }
import ./monitor { Monitor }

pub view ShopFloor() {
  <main class="floor">
    <ClockBar/>
    <div class="desk">
      <div class="stack">
        if play.books.gear.has(:builders_desk) { <BuildersDesk/> }
        <Marge/>
        <Monitor/>
      </div>
      if play.picked_line is some(line) {
        <LineSheet key={line.product} line={line}/>
      } else {
        <p class="empty">"Nothing is on sale. Stock a free bay."</p>
      }
      <Equipment/>
    </div>
  </main>
}
