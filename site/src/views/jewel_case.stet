// A button for each puzzle, which shows the best jewel that has been made of it.
import browser
import icons { Icon }
import ../game
import ../jewels
import ../light { crossed }
import ../notebook { LevelNumber }
import ../painting/brushes
import ../painting/jewel
import ../puzzles/levels { levels }
import ../rules/geometry { slide_radius }
import ../rules/puzzle { Grade }
import ../shapes/crystal { Crystal }

pub view JewelCase() {
  <nav class="case" aria-label="Puzzles">
    for number in 1..=levels.size { <Setting number={number}/> }
    <button class="elsewhere" aria-current={game.place is :wild(_)} on.click={game.go_wild()}>
      <Icon name={icons.infinity}/>"Endless puzzles"
    </button>
    <button class="elsewhere" aria-current={game.place is :studio} on.click={game.go_to(:studio)}>
      <Icon name={icons.flower}/>"Free drawing"
    </button>
  </nav>
}

view Setting(number: LevelNumber) {
  live level = levels[number - 1]
  live saved = jewels.best.lines.get(@level.name)
  live best = @saved?.jewel(@level.puzzle)
  live grade = @best.map(it => @level.puzzle.judge(it.line).grade) else Grade.unsolved
  live label = "{number}. {@level.name}, {@grade.name}"

  <button
    class="plain setting {@grade.name}"
    aria-label={@label}
    data-tip={@label}
    aria-current={game.place == :level(number)}
    on.click={game.go_to(:level(number))}
  >
    if @best is some(crystal) {
      <canvas
        key={crystal.line.corners()}
        on.mount={paint_small(element, crystal, @level.puzzle.base)}
      ></canvas>
    } else {
      "{number}"
    }
  </button>
}

fn paint_small(canvas: HTMLCanvasElement, crystal: Crystal, base: Int) {
  extent = crystal.spots().map(spot => spot.length()).max() else 0.0
  pen = brushes.fresh(canvas, 160, min(extent * 1.15, F64(slide_radius))) else return
  jewel.paint_whole(pen, crystal, base, crossed)
}
