// The proof that `Edge.crosses` is true just when two edges meet at one place inside both.
part of geometry

// A place that's `first` out of `whole` of the way along one edge, and `second` along another.
spec data Meeting { first: Int, second: Int, whole: Int }

spec fn meet_inside(a: Edge, b: Edge, at: Meeting) -> Bool {
  0 < at.first < at.whole
    and 0 < at.second < at.whole
    and a.from.x * at.whole + (a.to.x - a.from.x) * at.first
      == b.from.x * at.whole + (b.to.x - b.from.x) * at.second
    and a.from.y * at.whole + (a.to.y - a.from.y) * at.first
      == b.from.y * at.whole + (b.to.y - b.from.y) * at.second
}

spec fn are_parallel(a: Edge, b: Edge) -> Bool {
  (a.to.x - a.from.x) * (b.to.y - b.from.y) == (a.to.y - a.from.y) * (b.to.x - b.from.x)
}

// Many claims call `crosses`, so this says what it means without using it or its helpers.
pub proof fn crossing_is_meeting_inside(a: Edge, b: Edge) {
  claim a.crosses(b) == (not are_parallel(a, b) and any at: Meeting { meet_inside(a, b, at) })

  prove every at: Meeting {
    if meet_inside(a, b, at) and not are_parallel(a, b) { a.crosses(b) }
  } by {
    // Each edge has the other's ends on opposite sides.
    meeting_separates(a, b, at)
    meeting_separates(b, a, Meeting { first: at.second, second: at.first, whole: at.whole })
  }

  if a.crosses(b) {
    (first, second) = (b.side_of(a.from).abs(), a.side_of(b.from).abs())
    prove meet_inside(a, b, Meeting { first, second, whole: first + b.side_of(a.to).abs() })
  }
}

proof fn meeting_separates(a: Edge, b: Edge, at: Meeting) {
  require meet_inside(a, b, at), not are_parallel(a, b)
  claim a.separates_ends(b)

  balance(a.side_of(b.from), at.whole - at.second, a.side_of(b.to), at.second)
}

proof fn balance(start: Int, start_weight: Int, end: Int, end_weight: Int) {
  require start_weight > 0, end_weight > 0, start != end
  require start * start_weight + end * end_weight == 0
  claim start < 0 < end or end < 0 < start
}
