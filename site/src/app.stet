// Loops Between the Filters: a puzzle in which one closed line grows a crystal.
import icons { Icon }
import widgets/shortcuts
import widgets/tooltips
import ./commands
import ./controls
import ./filter
import ./game
import ./views/brief { Brief }
import ./views/dial { Dial }
import ./views/help { Help, Welcome }
import ./views/jewel_case { JewelCase }
import ./views/picture { SavePicture }
import ./views/stage { Stage }
import ./views/studio { Studio }
import ./views/tools { Tools }

// Turning the filter never changes the line, and so never the verdict or a jewel. A hand changes
// the line only if it pressed inside the ring and is holding the line, and a key only if that's its
// job. package.stet closes the other ways.
claim before game.press(spot) { controls.aim_at(spot) returned :slide | :line }
claim before game.move(_) { controls.held_by returned some(:line) }
claim before game.release() { controls.held_by returned some(:line) }
claim before game.cancel() { controls.held_by returned some(:line) }

claim before commands.change_line(change) {
  any shortcuts.Listener.press<commands.Action>(_, _, _) returned chosen {
    chosen == some(:line(change))
  }
}

// Each puzzle begins in dim light, and solving it turns the filter.
task dim_for_a_new_puzzle {
  restart on game.place

  if game.is_puzzle and not game.is_won { filter.dim() }
}

// On a phone, the buttons that lead to a puzzle are a long way below the slide.
task bring_the_slide_into_view {
  restart on game.place

  Window.scroll_into_view("title")
}

task light_up_a_jewel {
  run while game.is_won or not game.is_puzzle
  restart on game.place

  filter.light_up()
}

view Page() {
  <main class="bench dark" on.keydown={commands.hear(event)}>
    <header>
      <h1 id="title">"Loops Between the Filters"</h1>
      <SavePicture/>
      <button
        class="ghost icon"
        aria-label="How to play"
        data-tip="How to play"
        on.click={commands.set_help(true)}
      >
        <Icon name={icons.circle_question_mark}/>
      </button>
    </header>
    <div class="stage"><Stage/></div>
    <div class="panel">
      match game.place {
        :welcome => <Welcome/>
        :studio => <Studio/>
        :level(_) | :wild(_) => <Brief/>
      }
      <Tools/>
      <Dial/>
      <JewelCase/>
    </div>
    if commands.shows_help { <Help on.close={commands.set_help(false)}/> }
    <tooltips.Tooltips/>
  </main>
}
