import codec
import sha256

fn fingerprint(numbers: [Int]) -> Text {
  var hash = sha256.Sha256()
  for puzzle in numbers.map(number => level(number).puzzle) {
    samples = puzzle.samples.map(it => "{it.at.x},{it.at.y}:{it.wanted}").join(" ")
    hash.add("{puzzle.base} {puzzle.crossing_limit} {samples}\n")
  }

  codec.hex(hash.digest()[..8])
}

// A puzzle is passed over unless a stroke can be drawn for it, so a change to how lines are drawn
// could put another in its place, under a player's saved line.
test "each number gives the puzzle that it always has" {
  set_time_limit(120s)
  expect fingerprint(List.filled_by(40, i => i + 1) + [107, 160, 999_999]) == "8d7f8b7bedf11a04"
}
