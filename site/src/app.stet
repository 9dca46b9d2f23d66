import ./views/clock { ClockBar }
import ./views/monitor { Monitor }

view Page() {
  <div class="light page">
    <header class="masthead"><h1>"The Computer Says Twelve"</h1></header>
    <main class="floor">
      <ClockBar/>
      <Monitor/>
    </main>
  </div>
}
