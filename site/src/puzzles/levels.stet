// The puzzles that were made by hand, in the order in which they're played.
import ../rules/puzzle { Layers, Puzzle, Sample }
import ../shapes/plane { Vector, polar }
import ../shapes/symmetry { Folds, repeated }
import ./figures { arm, by_bearing, by_hand, spirograph }

// `answer` has the knots of one solution, which the player can ask to see.
pub data Level { name: Text, advice: Text, puzzle: Puzzle, answer: List<Vector> }

// These spots are given in hundreds.
fn wanting(wanted: Layers, spots: [(Int, Int)]) -> List<Sample> {
  by_hand(spots).map(spot => Sample { at: plane.nearest_point(spot), wanted })
}

fn ring_wanting(wanted: Layers, count: Folds, radius: F64, start: F64 = 0.0) -> List<Sample> {
  repeated([polar(radius, start)], count)
    .map(spot => Sample { at: plane.nearest_point(spot), wanted })
}

// A lobe that starts and ends in the middle, and then its twin across from it, drawn the other way.
fn with_twin(lobe: [Vector]) -> List<Vector> { lobe + lobe.reversed().map(knot => -knot) }

// The studio asks for nothing, and its limit is more than any line could reach.
pub const studio = Level {
  name: "The Studio",
  advice: "No samples and no limit. With several folds, a single stroke becomes a rosette.",
  puzzle: Puzzle { base: 2, samples: [], crossing_limit: 1_000_000_000 },
  answer: [],
}

// The first screen is a studio too, with a jewel already on the slide. This is one of its five
// folds.
pub const welcome = Level { ..studio, name: "Welcome", puzzle: Puzzle { ..studio.puzzle, base: 0 } }

pub const showpiece: List<Vector> = spirograph([arm(2050.0, 1), arm(2600.0, 6)])[..36]

pub const levels: List<Level> = [
  Level {
    name: "First Light",
    advice: "The slide is 2 layers thick, and the sample wants 3. Circle it clockwise to add a layer.",
    puzzle: Puzzle { base: 2, crossing_limit: 0, samples: wanting(3, [(0, 0)]) },
    answer: spirograph([arm(2400.0, 1)]),
  },
  Level {
    name: "Backspin",
    advice: "Circling counterclockwise takes a layer away. One sample is right already, so leave it out.",
    puzzle: Puzzle {
      base: 5,
      crossing_limit: 0,
      samples: wanting(4, [(-25, -10), (25, -10), (0, 22)]) + wanting(5, [(0, -12)]),
    },
    answer: by_hand([
      (-26, -24), (-38, -4), (-26, 25), (0, 37), (26, 25), (38, -4), (26, -24), (13, -8), (0, 5),
      (-13, -8),
    ]),
  },
  Level {
    name: "Twins",
    advice: "One wants a layer more, and one a layer less. The line may cross itself once.",
    puzzle: Puzzle {
      base: 4,
      crossing_limit: 1,
      samples: wanting(5, [(-24, 0)]) + wanting(3, [(24, 0)]),
    },
    answer: with_twin(by_hand([(-10, 9), (-27, 17), (-41, 0), (-27, -17), (-10, -9)])),
  },
  Level {
    name: "Inner Fire",
    advice: "Go around a sample twice, and it gains two layers.",
    puzzle: Puzzle {
      base: 1,
      crossing_limit: 1,
      samples: wanting(3, [(0, 8)]) + wanting(2, [(0, -24), (-25, -4), (25, -4)]),
    },
    answer: spirograph([arm(1600.0, 1), arm(2400.0, 2)]),
  },
  Level {
    name: "Trefoil",
    advice: "There's more than one way now. The fewest crossings possible make a flawless jewel.",
    puzzle: Puzzle {
      base: 3,
      crossing_limit: 3,
      samples: wanting(5, [(0, 0)])
        + ring_wanting(4, 3, 2900.0)
        + ring_wanting(3, 3, 3400.0, start: 60.0),
    },
    answer: spirograph([arm(1500.0, -1), arm(2900.0, 2)]),
  },
  Level {
    name: "Ribbon",
    advice: "Each twist in a ribbon swaps more for less. But a region can be any shape you like.",
    puzzle: Puzzle {
      base: 1,
      crossing_limit: 3,
      samples: wanting(2, [(-33, 0), (11, 0)]) + wanting(0, [(-11, 0), (33, 0)]),
    },
    answer: with_twin(by_hand([(-11, -14), (-33, 13), (-44, 0), (-33, -13), (-11, 14)])),
  },
  Level {
    name: "Deep Well",
    advice: "Stepping over the line changes the thickness by just one layer, so there's no shortcut down.",
    puzzle: Puzzle {
      base: 6,
      crossing_limit: 3,
      samples: wanting(2, [(0, 1)])
        + wanting(3, [(0, -17)])
        + wanting(4, [(-26, 0), (26, 0), (0, 26)])
        + wanting(5, [(0, -36)]),
    },
    answer: spirograph([arm(2700.0, -4), arm(900.0, -5), arm(900.0, -3)]),
  },
  Level {
    name: "Daisy",
    advice: "The petals want one way around, and the eye wants the other.",
    puzzle: Puzzle {
      base: 2,
      crossing_limit: 5,
      samples: wanting(1, [(0, 0)]) + ring_wanting(3, 5, 3300.0),
    },
    answer: spirograph([arm(2700.0, -1), arm(1800.0, 4)]),
  },
  Level {
    name: "Four Pearls",
    advice: "A curl on the inside of a loop adds a second layer. Could one curl hold all four?",
    puzzle: Puzzle {
      base: 4,
      crossing_limit: 4,
      samples: wanting(5, [(0, 0)])
        + ring_wanting(6, 4, 2200.0, start: 45.0)
        + ring_wanting(5, 4, 3300.0)
        + ring_wanting(4, 4, 4300.0, start: 45.0),
    },
    answer: spirograph([arm(2950.0, 1), arm(1600.0, 5)]),
  },
  Level {
    name: "Harlequin",
    advice: "A twist between each pair of neighbors would cost far too many crossings.",
    puzzle: Puzzle {
      base: 4,
      crossing_limit: 4,
      samples: wanting(5, [(0, 0)])
        + ring_wanting(5, 4, 3600.0, start: 45.0)
        + ring_wanting(3, 4, 2550.0),
    },
    answer: repeated(
      by_hand([
        (-32, -32), (-19, -32), (-14, -17), (-5, -9), (8, -25), (0, -37), (-8, -25), (5, -9),
        (14, -17), (19, -32),
      ]),
      4,
    ),
  },
  Level {
    name: "Three Tears",
    advice: "Two laps lay the ground, and a curl for each tear does the rest.",
    puzzle: Puzzle {
      base: 2,
      crossing_limit: 6,
      samples: wanting(4, [(0, 0)])
        + ring_wanting(5, 3, 1500.0)
        + ring_wanting(4, 3, 3200.0, start: 60.0)
        + ring_wanting(3, 3, 3500.0),
    },
    answer: spirograph([arm(2700.0, 2), arm(1950.0, 5)]),
  },
  Level {
    name: "Galaxy",
    advice: "Two arms, with a deep eye at the end of each, and not a crossing to spare.",
    puzzle: Puzzle {
      base: 3,
      crossing_limit: 3,
      samples: wanting(4, [(3, -13), (20, 2), (6, 27)])
        + wanting(5, [(-37, 13)])
        + wanting(2, [(-3, 13), (-20, -2), (-6, -27)])
        + wanting(1, [(37, -13)]),
    },
    answer: with_twin(by_bearing([
      (8, -60), (16, -15), (21, 35), (26, 95), (31, 145), (39, 195), (46, 230), (47, 252),
      (42, 264), (34, 261), (32, 249), (38, 240), (44, 247), (43, 257), (36, 264), (29, 260),
      (28, 235), (24, 195), (20, 145), (14, 95), (7, 50),
    ])),
  },
]
