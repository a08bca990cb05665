// The proof that it's enough to measure from the nearest place on an edge.
part of disks

// The nearest place is one of the edge's ends, or else the foot of the perpendicular.
proof fn the_nearest_place_decides(edge: Edge, point: Point, radius: Radius) {
  spec start = distance_squared(edge.from, point)
  spec progress = progress_along(edge, point)
  spec length = distance_squared(edge.from, edge.to)
  spec reach = radius * radius
  claim edge_enters_disk(edge, point, radius)
    == if progress <= 0 {
      start < reach
    } else if progress >= length {
      distance_squared(edge.to, point) < reach
    } else {
      edge.side_of(point) * edge.side_of(point) < reach * length
    }

  // By Pythagoras, this is the square of the distance to the foot, times that of the length.
  prove edge.side_of(point) * edge.side_of(point) == start * length - progress * progress
  prove every share: Share {
    if is_in_disk(edge, share, point, radius) { dips(start, progress, length, reach) }
  } by {
    if_anywhere_then_at_the_lowest(start, progress, length, reach, share.part, share.whole)
  }

  at_the_lowest(start, progress, length, reach)
}

// The square of the distance is a parabola in the share. Here `start`, `length` and `reach` are
// squares too.
spec fn is_under(
  start: Int,
  progress: Int,
  length: Int,
  reach: Int,
  part: Int,
  whole: Int,
) -> Bool {
  start * whole * whole - 2 * progress * part * whole + length * part * part < reach * whole * whole
}

spec fn lowest(progress: Int, length: Int) -> Share {
  if progress <= 0 { return Share { part: 0, whole: 1 } }
  if progress >= length { return Share { part: 1, whole: 1 } }
  Share { part: progress, whole: length }
}

spec fn dips(start: Int, progress: Int, length: Int, reach: Int) -> Bool {
  if progress <= 0 { return start < reach }
  if progress >= length { return start - 2 * progress + length < reach }
  start * length - progress * progress < reach * length
}

proof fn at_the_lowest(start: Int, progress: Int, length: Int, reach: Int) {
  spec share = lowest(progress, length)
  claim dips(start, progress, length, reach)
    == is_under(start, progress, length, reach, share.part, share.whole)
}

proof fn if_anywhere_then_at_the_lowest(
  start: Int,
  progress: Int,
  length: Int,
  reach: Int,
  part: Int,
  whole: Int,
) {
  require 0 <= part <= whole, length >= 0, is_under(start, progress, length, reach, part, whole)
  claim dips(start, progress, length, reach)

  if 0 < progress < length {
    mul_monotonic(
      start * whole * whole - 2 * progress * part * whole + length * part * part + 1,
      reach * whole * whole,
      length,
    )
  }
}
