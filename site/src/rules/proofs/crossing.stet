// The proofs that `Edge.crosses` and `Edge.covers` mean what they say.
part of geometry

// A place that's `first` out of `whole` of the way along one edge, and `second` along another.
spec data Meeting { first: Int, second: Int, whole: Int }

spec fn meet_inside(a: Edge, b: Edge, at: Meeting) -> Bool {
  0 < at.first < at.whole
    and 0 < at.second < at.whole
    and a.from.x * at.whole + (a.to.x - a.from.x) * at.first
      == b.from.x * at.whole + (b.to.x - b.from.x) * at.second
    and a.from.y * at.whole + (a.to.y - a.from.y) * at.first
      == b.from.y * at.whole + (b.to.y - b.from.y) * at.second
}

spec fn are_parallel(a: Edge, b: Edge) -> Bool {
  (a.to.x - a.from.x) * (b.to.y - b.from.y) == (a.to.y - a.from.y) * (b.to.x - b.from.x)
}

// Many claims call `crosses`, so this says what it means without using it or its helpers.
pub proof fn crossing_is_meeting_inside(a: Edge, b: Edge) {
  claim a.crosses(b) == (not are_parallel(a, b) and any at: Meeting { meet_inside(a, b, at) })

  prove every at: Meeting {
    if meet_inside(a, b, at) and not are_parallel(a, b) { a.crosses(b) }
  } by {
    // Each edge has the other's ends on opposite sides.
    meeting_separates(a, b, at)
    meeting_separates(b, a, Meeting { first: at.second, second: at.first, whole: at.whole })
  }

  if a.crosses(b) {
    (first, second) = (b.side_of(a.from).abs(), a.side_of(b.from).abs())
    prove meet_inside(a, b, Meeting { first, second, whole: first + b.side_of(a.to).abs() })
  }
}

proof fn meeting_separates(a: Edge, b: Edge, at: Meeting) {
  require meet_inside(a, b, at), not are_parallel(a, b)
  claim a.separates_ends(b)

  balance(a.side_of(b.from), at.whole - at.second, a.side_of(b.to), at.second)
}

proof fn balance(start: Int, start_weight: Int, end: Int, end_weight: Int) {
  require start_weight > 0, end_weight > 0, start != end
  require start * start_weight + end * end_weight == 0
  claim start < 0 < end or end < 0 < start
}

// The same for `covers`: the point is some of the way from one end of the edge to the other.
pub proof fn covering_is_lying_along(edge: Edge, point: Point) {
  claim edge.covers(point) == any share: Share { is_at(edge, share, point) }

  // Every place along the edge is covered. The rest finds the place for a point that's covered.
  prove every share: Share {
    if is_at(edge, share, point) { edge.covers(point) }
  } by {
    lies_along(edge, share, point)
  }

  if edge.from.x != edge.to.x {
    prove if edge.covers(point) {
      is_at(
        edge,
        Share { part: (point.x - edge.from.x).abs(), whole: (edge.to.x - edge.from.x).abs() },
        point,
      )
    }
  } else {
    prove if edge.covers(point) {
      is_at(
        edge,
        Share {
          part: (point.y - edge.from.y).abs(),
          whole: max((edge.to.y - edge.from.y).abs(), 1),
        },
        point,
      )
    }
  }
}

spec fn is_at(edge: Edge, share: Share, point: Point) -> Bool {
  0 <= share.part <= share.whole
    and share.whole > 0
    and (point.x - edge.from.x) * share.whole == (edge.to.x - edge.from.x) * share.part
    and (point.y - edge.from.y) * share.whole == (edge.to.y - edge.from.y) * share.part
}

proof fn lies_along(edge: Edge, share: Share, point: Point) {
  require is_at(edge, share, point)
  claim edge.covers(point)

  prove edge.side_of(point) * share.whole == 0
}
