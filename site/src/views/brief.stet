// What the puzzle asks for, and how the line is doing.
import icons { Icon }
import ../game
import ../puzzles/levels { levels }
import ../remarks

pub view Brief() {
  <div class="brief">
    <div class="topline">
      <p class="eyebrow">
        if game.place is :level(number) { "Puzzle {number} of {levels.size}" } else { "Endless" }
      </p>
      <button class="ghost small" aria-pressed={game.shows_answer} on.click={game.toggle_answer()}>
        <Icon name={icons.lightbulb}/>"Show an answer"
      </button>
    </div>
    <h2>{game.level.name}</h2>
    <p class="advice">{game.level.advice}</p>
  </div>
  <Tally/>
  <div class="outcome" class.won={game.is_won}>
    <p role="status">{remarks.on_puzzle(game.sketch, game.can_close, game.puzzle, game.judged)}</p>
    if game.is_won {
      <button class="primary" on.click={game.go_on()}>
        "Next"<Icon name={icons.arrow_right}/>
      </button>
    } else if game.best is not none {
      <button class="small" on.click={game.bring_back_best()}>"My best"</button>
    } else if game.place is :wild(_) {
      <button class="small" on.click={game.go_on()}>"Skip"</button>
    }
  </div>
}

view Tally() {
  live met = remarks.samples_met(game.puzzle, game.verdict)
  live limit = game.puzzle.crossing_limit

  <dl class="tally">
    <div><dt>"Base"</dt><dd>{game.puzzle.base.with_noun("layer", "layers")}</dd></div>
    <div class.good={@met == game.puzzle.samples.size}>
      <dt>"Samples right"</dt><dd>"{@met} of {game.puzzle.samples.size}"</dd>
    </div>
    <div class.bad={game.verdict.crossings > @limit}>
      <dt>"Crossings"</dt><dd>"{game.verdict.crossings} "<small>"limit {@limit}"</small></dd>
    </div>
  </dl>
  <ul class="sr-only" aria-label="Samples">
    for i, sample in game.puzzle.samples key i {
      <li>{remarks.on_sample(sample, game.verdict.readings[i])}</li>
    }
  </ul>
}
