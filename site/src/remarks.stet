// What the page says about the line, in words.
import ./rules/puzzle { Puzzle, Reading, Sample, Verdict }
import ./sketch { Sketch }
import ./standing { Standing }

pub table Hint | offers_to_close: Bool | words: Str {
  begin        | false                 | "Drag on the slide to draw, or tap from point to point."
  come_back    | false                 | "Bring the line back to its starting dot to close the loop."
  draw_on      | false                 | "Draw on from the loose end to the dot."
  add_more     | false                 | "Add more points."
  add_or_close | true                  | "Add more points, or choose Close loop."
  let_go       | true                  | "Let go to close the loop."
  running_out  | true                  | "The line is running out. Close the loop, or undo."
  stuck        | false                 | "This line is too long or too tangled to close. Undo, or clear the slide."
}

// This is none once the line is closed.
pub fn on_open_line(sketch: Sketch, can_close: Bool) -> Hint? {
  claim (result is none) == (sketch.line is :closed(_))

  // The player is never told that the line will close now, when it won't.
  claim if result is some(hint) and hint.offers_to_close { can_close }
  claim if result == :let_go { sketch.is_joining() }

  :open(open) = sketch.line else return none
  if sketch.is_blank() { return :begin }
  if sketch.is_running_out() {
    return if can_close { :running_out } else { :stuck }
  }

  if sketch.is_joining() {
    return if can_close { :let_go } else { :stuck }
  }

  if sketch.folds == 1 {
    return if open.is_snipped() { :draw_on } else { :come_back }
  }

  if can_close { :add_or_close } else { :add_more }
}

pub const pick_ends = "Tap the two ends of the stretch to cut out."
const wrong_way = "The shape is right, but it runs the wrong way. Choose Reverse."

// What a puzzle's panel says. A snip hides the verdict, unless Reverse would save the trouble.
pub fn on_puzzle(sketch: Sketch, can_close: Bool, puzzle: Puzzle, standing: Standing) -> Text {
  claim result.ends_with("Choose Reverse.") == (sketch.line is :closed(_) and standing.is_backward)

  if on_open_line(sketch, can_close) is some(hint) { return hint.words }
  if sketch.is_snipping() {
    return if standing.is_backward { "{pick_ends} {wrong_way}" } else { pick_ends }
  }

  if standing.is_backward { wrong_way } else { on_verdict(puzzle, standing.verdict) }
}

fn on_verdict(puzzle: Puzzle, verdict: Verdict) -> Text {
  match verdict.grade {
    :flawless => "Flawless! No loop could do it with fewer crossings."
    :solved =>
      "Solved! For a flawless jewel, do it with only {crossings(puzzle.fewest_crossings())}."
    :unsolved => on_mistake(puzzle, verdict)
  }
}

fn on_mistake(puzzle: Puzzle, verdict: Verdict) -> Text {
  if verdict.readings.has(:under_the_line) { return "The line runs over a sample. Drag it clear." }

  wrong = puzzle.samples.size - samples_met(puzzle, verdict)
  if wrong > 0 {
    return "{wrong.with_noun("sample has", "samples have")} the wrong thickness. Drag the line to reshape it, or draw a new one."
  }

  "Every sample is right, but that's {crossings(verdict.crossings - puzzle.crossing_limit)} too many."
}

fn crossings(count: Int) -> Text { count.with_noun("crossing", "crossings") }

pub fn samples_met(puzzle: Puzzle, verdict: Verdict) -> Int {
  var met = 0
  for i, sample in puzzle.samples {
    if verdict.readings[i] == :layers(sample.wanted) { met += 1 }
  }

  met
}

// This is for someone who can't see the canvas.
pub fn on_sample(sample: Sample, reading: Reading) -> Text {
  state = match reading {
    :layers(layers) => "has {layers}"
    :under_the_line => "is under the line"
  }

  "At {sample.at.x / 100}, {sample.at.y / 100}: wants {sample.wanted}, and {state}"
}
