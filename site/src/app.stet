// Loops Between the Filters: a puzzle in which one closed line grows a crystal.
import ./views/dial { Dial }
import ./views/stage { Stage }
import ./views/tools { Tools }

view Page() {
  <main class="bench dark">
    <header><h1>"Loops Between the Filters"</h1></header>
    <div class="stage"><Stage/></div>
    <div class="panel"><Tools/><Dial/></div>
  </main>
}
