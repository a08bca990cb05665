// The rules, as they're told on the first screen and in the help.
import icons { Icon }
import widgets/dialog
import widgets/shortcuts
import ../commands
import ../game

pub view Welcome() {
  <div class="brief welcome">
    <h2>"One line. One jewel."</h2>
    <p class="advice">
      "Between polarizing filters, clear crystal shows a color that depends on its thickness. "
      "Draw a single loop that makes every pinned sample blaze."
    </p>
  </div>
  <Rules/>
  <button class="primary start" on.click={game.go_to(:level(1))}>
    "Play the first puzzle"<Icon name={icons.arrow_right}/>
  </button>
}

view Rules() {
  <ul class="rules">
    <li>
      <Icon name={icons.rotate_cw}/><span>"Circling " <b>"clockwise"</b> " adds a layer."</span>
    </li>
    <li>
      <Icon name={icons.rotate_ccw}/>
      <span>"Circling " <b>"counterclockwise"</b> " takes one away."</span>
    </li>
    <li>
      <Icon name={icons.ribbon}/>
      <span>"The line may " <b>"cross itself"</b> ", but only a few times."</span>
    </li>
    <li>
      <Icon name={icons.gem}/>
      <span>"Then " <b>"turn the filter"</b> " to light what you made."</span>
    </li>
  </ul>
}

pub view Help(on.close) {
  <dialog.Dialog class="help" aria-label="How to play" on.close={on.close()}>
    // If the focus began on the button at the end, a phone would open the help scrolled down to it.
    <h2 tabindex="-1" autofocus>"How to play"</h2>
    <Rules/>
    <p>
      "The number on a sample is the thickness that it wants, and its tag says how many layers it still has to gain or lose. "
      "The line mustn't run over a sample, but a slight graze is forgiven: it's eased clear as the loop closes. "
      "The filter changes the colors, but never the verdict."
    </p>
    <p>
      "Drag to draw, or tap from point to point, and come back to the starting dot to close the loop. "
      "After that, drag the line to reshape it, or drag elsewhere to start again."
    </p>
    <p>
      "Snip cuts out the shorter stretch between two places that you tap, for you to draw again. "
      "Back up takes the tip off an open line, and Reverse makes a loop run the other way."
    </p>
    <p>
      "Without a pointer, Tab to the slide. The arrow keys move a pen, more finely with Shift, and Space presses it."
    </p>
    <shortcuts.Sheet commands={commands.all}/>
    <footer><button class="primary" on.click={on.close()}>"Got it"</button></footer>
  </dialog.Dialog>
}
