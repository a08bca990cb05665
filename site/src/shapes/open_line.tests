import ../puzzles/figures { by_hand }
import ./curve { open_length }

test "backing up takes exactly 8 if it can, and a line that's shorter than that goes altogether" {
  expect OpenLine { knots: by_hand([(0, 0), (4, 0), (8, 0), (12, 0)]) }.backed_up().knots
    == by_hand([(0, 0), (4, 0)])
  expect OpenLine { knots: by_hand([(0, 0), (8, 0)]) }.backed_up().knots == by_hand([(0, 0)])
  expect OpenLine { knots: by_hand([(0, 0), (4, 0), (4, 3)]) }.backed_up().is_blank()
  expect OpenLine { knots: by_hand([(0, 0)]) }.backed_up().is_blank()
}

type Near = Int where -4 <= it <= 4

test "backing up leaves the longest beginning that's at least 8 shorter" (
  places: List<(Near, Near)>,
) {
  knots = by_hand(places.map(((x, y)) => (Int(x), Int(y))))
  var left = copy knots
  while not left.is_empty() and open_length(knots[left.size - 1..]) < 800.0 { _ = left.pop() }
  expect OpenLine { knots }.backed_up().knots == left
}
