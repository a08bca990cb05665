// The buttons that change the line.
import icons { Icon }
import ../game

pub view Tools() {
  <div class="tools" role="group" aria-label="Line">
    <button class="ghost" disabled={not game.sketch.can_undo()} on.click={game.undo()}>
      <Icon name={icons.undo_2}/>"Undo"
    </button>
    <button class="ghost" disabled={not game.sketch.can_redo()} on.click={game.redo()}>
      <Icon name={icons.redo_2}/>"Redo"
    </button>
    <button class="ghost" disabled={game.sketch.is_blank()} on.click={game.clear()}>
      <Icon name={icons.eraser}/>"Clear"
    </button>
    <button class="ghost" disabled={not game.can_close} on.click={game.close()}>
      <Icon name={icons.lasso}/>"Close loop"
    </button>
    <div class="reworking">
      <button
        class="ghost"
        aria-pressed={game.sketch.is_snipping()}
        disabled={not game.sketch.can_snip()}
        on.click={game.toggle_snip()}
      >
        <Icon name={icons.scissors}/>"Snip"
      </button>
      <button class="ghost" disabled={not game.sketch.can_back_up()} on.click={game.back_up()}>
        <Icon name={icons.delete}/>"Back up"
      </button>
      <button class="ghost" disabled={not game.sketch.can_reverse()} on.click={game.reverse()}>
        <Icon name={icons.arrow_left_right}/>"Reverse"
      </button>
    </div>
  </div>
}
