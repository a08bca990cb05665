import ../helpers/sketches { crystal_through }
import ../rules/puzzle { Verdict }

fn verdict_on(level: Level, knots: [Vector]) -> Verdict {
  level.puzzle.judge(crystal_through(knots).line)
}

test "the answer that a puzzle shows solves it" {
  level = levels[each(0..levels.size)]
  expect verdict_on(level, level.answer).grade != :unsolved
}

// Knots along a circle, with its radius in hundreds. It runs counterclockwise if `to` is smaller.
fn arc(radius: F64, from: Int, to: Int) -> List<Vector> {
  steps = max((to - from).abs() / 12, 1)
  List.filled_by(steps + 1, i => polar(radius * 100.0, F64(from + (to - from) * i / steps)))
}

// These are kept from the player, who is only shown an ordinary answer.
pub fn flawless_answer(level: Level) -> List<Vector> {
  match level.name {
    "Trefoil" => by_bearing([
      (24, 195), (42, 240), (24, 285), (24, 315), (42, 0), (24, 45), (24, 75), (42, 120), (24, 165),
    ]) + arc(10.0, 230, 490)
    "Ribbon" => with_twin(by_hand([
      (-2, -8), (-11, -13), (-21, -6), (-25, 8), (-35, 11), (-43, 0), (-32, -22), (-5, -28),
      (14, -16), (17, -1), (12, 6), (5, 4),
    ]))
    "Daisy" =>
      arc(43.0, 55, 375) + arc(22.0, 15, -120) + arc(9.0, -190, -460) + arc(22.0, -170, -300)
    "Four Pearls" =>
      arc(38.0, 35, 370) + arc(28.0, 38, 335) + arc(15.0, 335, 30) + by_bearing([(24, 16)])
    "Harlequin" => arc(43.0, 210, 520)
      + arc(32.0, 160, 55)
      + arc(6.0, 90, 360)
      + arc(32.0, 35, -105)
      + arc(29.5, -130, -282)
      + arc(13.0, -280, 10)
      + arc(29.5, 12, -105)
      + arc(32.0, -130, -150)
    "Three Tears" => arc(45.0, 50, 375)
      + by_bearing([
        (39, 60), (27, 100), (27, 140), (39, 180), (27, 220), (27, 260), (39, 300), (27, 340),
        (27, 10),
      ])
      + arc(21.0, 55, 372)
      + arc(9.0, 375, 60)
      + by_bearing([(20, 35), (36, 33)])
    else => level.answer
  }
}

test "every puzzle can be solved flawlessly" {
  level = levels[each(0..levels.size)]
  expect verdict_on(level, flawless_answer(level)).grade == :flawless
}
