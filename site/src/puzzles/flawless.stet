// Finds a stroke that solves a puzzle with the fewest crossings, so that the page never asks for
// one that can't be drawn.
//
// The samples that want the most layers are joined into one island, on a grid. That's widened, and
// joined to those that want one fewer, and so on down to the base. Those that want less than the
// base get islands in the same way. Each island's shore is a ring, and a crossing joins each ring
// to the next. None of that needs to be right, since the stroke is then drawn and judged.
import random { Rng }
import ../rules/loops { Loop }
import ../rules/puzzle { Puzzle }
import ../shapes/plane { Vector, distance }
import ../sketch { Sketch }

const tries = 24

// The grid is this many cells across, which reaches a little past the slide.
const across = 87
const cell_width = 120.0
const cells = across * across

// A shore keeps this far from the middle of a sample, and this near to that of the slide.
const berth = 400.0
const farthest = 4850.0

// East, south, west and north, so that each is a right turn from the one before.
const headings: List<Int> = [1, across, -1, -across]

// Whether each cell is land.
type Island = List<Bool>

// The loop that's made by pressing at the first spot, moving through the rest, and letting go.
// It isn't eased, so that each endless number keeps its puzzle. A flawless loop grazes nothing, so
// a player gets the same one.
pub fn drawn_by(stroke: [Vector]) -> Loop? {
  var sketch = Sketch()
  sketch.press(try stroke.first())
  for spot in stroke { sketch.move(spot) }
  sketch.release()
  if sketch.line is :closed(crystal) { crystal.line } else { none }
}

pub spec fn is_flawless(stroke: [Vector], puzzle: Puzzle) -> Bool {
  drawn_by(stroke) is some(line) and puzzle.judge(line).grade == :flawless
}

pub fn stroke_for(puzzle: Puzzle) -> List<Vector>? {
  claim if result is some(stroke) { is_flawless(stroke, puzzle) }

  var rng = random.new(1)
  for _ in 0..tries {
    stroke = proposed(puzzle, edit rng) else continue
    if drawn_by(stroke) is some(line) and puzzle.judge(line).grade == :flawless { return stroke }
  }

  none
}

fn proposed(puzzle: Puzzle, edit rng: Rng) -> List<Vector>? {
  first_way = if rng.chance(0.5) { 1 } else { -1 }
  var taken: Island = List.filled(cells, false), line = List<Vector>()
  for way in [first_way, -first_way] {
    var rings = List<Vector>(), island: Island = List.filled(cells, false)
    for depth in reverse 1..=(try puzzle.samples.map(it => way * (it.wanted - puzzle.base)).max()) {
      island = widened(island)
      room = room_at(puzzle, way, depth, copy taken)
      joining = puzzle.samples.filter(it => way * (it.wanted - puzzle.base) == depth)
      island = try joined(island, joining.map(it => plane.of_point(it.at)), room, edit rng)
      fill_bays(edit island, room, rng.below(24))
      ring = try shore(island)
      rings = spliced(rings, if way > 0 { ring } else { ring.reversed() }, edit rng)
    }

    line = spliced(line, rings, edit rng)
    taken = island
  }

  start = rng.below(max(line.size, 1))
  line[start..] + line[..start] + [try line.get(start)]
}

fn middle_of(cell: Int) -> Vector {
  plane.at(F64(cell % across - across / 2), F64(cell / across - across / 2)) * cell_width
}

fn cell_at(spot: Vector) -> Int {
  corner = plane.nearest_point(spot / cell_width)
  (corner.y + across / 2) * across + corner.x + across / 2
}

fn widened(island: Island) -> Island {
  var wider = copy island
  for cell, is_land in island {
    if not is_land { continue }
    for heading in headings {
      if 0 <= cell + heading < cells { wider[cell + heading] = true }
    }
  }

  wider
}

// Where an island of this depth can go, and still leave room for the shores that have to pass
// between it and the rim, the shallower samples and the islands of the other way.
fn room_at(puzzle: Puzzle, way: Int, depth: Int, take taken: Island) -> List<Bool> {
  for _ in 0..depth { taken = widened(taken) }
  var room = List.filled_by(
    cells,
    cell => not taken[cell] and middle_of(cell).length() < farthest - F64(depth - 1) * cell_width,
  )
  for sample in puzzle.samples {
    shores = depth - way * (sample.wanted - puzzle.base)
    if shores <= 0 { continue }
    for cell in cells_within(berth + F64(shores - 1) * cell_width, plane.of_point(sample.at)) {
      room[cell] = false
    }
  }

  room
}

fn cells_within(radius: F64, center: Vector) -> List<Int> {
  List
    .filled_by(cells, cell => Int(cell))
    .filter(cell => distance(middle_of(cell), center) < radius)
}

// The island with each sample's surroundings added. The line's length is limited, so the nearest
// sample is joined first.
fn joined(take island: Island, take samples: List<Vector>, room: [Bool], edit rng: Rng) -> Island? {
  while not samples.is_empty() {
    steps = steps_from(island, room)
    rng.shuffle(edit samples)
    samples.sort_by(it => -steps[cell_at(it)])
    sample = try samples.pop()
    var cell = cell_at(sample)
    if steps[cell] == cells and island.has(true) { return none }
    while 0 < steps[cell] < cells {
      island[cell] = true
      cell += try rng.choice(headings.filter(it => steps[cell + it] < steps[cell]))
    }

    for near in cells_within(berth, sample) { island[near] = true }
  }

  island
}

// How many steps each cell is from the island. It's `cells` if there's no way there.
fn steps_from(island: Island, room: [Bool]) -> List<Int> {
  var steps = island.map(is_land => if is_land { 0 } else { cells })
  var reached = List.filled_by(cells, cell => Int(cell)).filter(cell => island[cell]), next = 0
  while next < reached.size {
    from = reached[next]
    for heading in headings {
      if room.get(from + heading) == true and steps[from + heading] == cells {
        steps[from + heading] = steps[from] + 1
        reached.push(from + heading)
      }
    }

    next += 1
  }

  steps
}

// A bay makes the shore longer, so this fills those that are no wider than `widest` cells.
fn fill_bays(edit island: Island, room: [Bool], widest: Int) {
  for heading in headings[..2] {
    for coast in 0..cells {
      if not island[coast] { continue }
      var width = 1
      while width <= widest
          and room[coast + width * heading]
          and not island[coast + width * heading] {
        width += 1
      }

      if not island[coast + width * heading] { continue }
      for step in 1..width { island[coast + step * heading] = true }
    }
  }
}

// Walks clockwise around the island, with the sea on the left.
fn shore(island: Island) -> List<Vector>? {
  start = try island.find(true)
  var spots = List<Vector>(), cell: Int = start, facing = 0
  while spots.is_empty() or cell != start or facing != 0 {
    (ahead, left) = (headings[facing], headings[(facing + 3) % 4])
    spots.push(middle_of(cell).mix(middle_of(cell + left), 0.5))
    if not try island.get(cell + ahead) {
      facing = (facing + 1) % 4
    } else if try island.get(cell + ahead + left) {
      (cell, facing) = (cell + ahead + left, (facing + 3) % 4)
    } else {
      cell += ahead
    }
  }

  spots
}

// Two closed lines that run side by side become one, by crossing over where they're close.
fn spliced(first: [Vector], second: [Vector], edit rng: Rng) -> List<Vector> {
  if first.is_empty() or second.is_empty() { return first + second }
  var least_gap = 1e9, cuts = (0, 0)
  for _ in 0..24 {
    i = rng.below(first.size)
    for j, spot in second {
      if distance(first[i], spot) < least_gap {
        (least_gap, cuts) = (distance(first[i], spot), (i, j))
      }
    }
  }

  opened(first, cuts.0) + opened(second, cuts.1)
}

// The ring from just after the cut until just before it.
fn opened(ring: [Vector], cut: Int) -> List<Vector> {
  List.filled_by(ring.size - 3, i => ring[(cut + 2 + i) % ring.size])
}
