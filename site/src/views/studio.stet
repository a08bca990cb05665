// The panel for free drawing.
import ../game
import ../remarks
import ../shapes/crystal { Crystal }

pub view Studio() {
  <div class="brief">
    <div class="topline"><p class="eyebrow">"Base: {game.puzzle.base} layers"</p></div>
    <h2>{game.level.name}</h2>
    <p class="advice">{game.level.advice}</p>
  </div>
  <div class="folds">
    <span class="eyebrow" id="folds-name">"Folds"</span>
    <div class="segmented" role="group" aria-labelledby="folds-name">
      for count in 1..=8 {
        <button
          aria-label={count.with_noun("fold", "folds")}
          aria-pressed={game.folds == count}
          on.click={game.set_folds(count)}
        >
          "{count}"
        </button>
      }
    </div>
  </div>
  <div class="outcome">
    <p role="status">
      if game.sketch.is_snipping() {
        {remarks.pick_ends}
      } else if game.line is :closed(crystal) {
        {summary(crystal)}
      } else {
        {remarks.on_open_line(game.sketch, game.can_close)?.words else ""}
      }
    </p>
  </div>
}

fn summary(crystal: Crystal) -> Text {
  regions = (crystal.regions.size + crystal.slivers).with_noun("region", "regions")
  crossings = crystal.crossing_spots.size.with_noun("crossing", "crossings")
  "{regions} and {crossings}. Drag the line to reshape it, or draw a new one."
}
