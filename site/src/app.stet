// Loops Between the Filters: a puzzle in which one closed line grows a crystal.
import widgets/tooltips
import ./filter
import ./game
import ./views/brief { Brief }
import ./views/dial { Dial }
import ./views/jewel_case { JewelCase }
import ./views/stage { Stage }
import ./views/studio { Studio }
import ./views/tools { Tools }

// Each puzzle begins in dim light, and solving it turns the filter.
task dim_for_a_new_puzzle {
  restart on game.place

  if game.is_puzzle and not game.is_won { filter.dim() }
}

task light_up_a_jewel {
  run while game.is_won or not game.is_puzzle
  restart on game.place

  filter.light_up()
}

view Page() {
  <main class="bench dark">
    <header><h1>"Loops Between the Filters"</h1></header>
    <div class="stage"><Stage/></div>
    <div class="panel">
      if game.is_puzzle { <Brief/> } else { <Studio/> }
      <Tools/>
      <Dial/>
      <JewelCase/>
    </div>
    <tooltips.Tooltips/>
  </main>
}
