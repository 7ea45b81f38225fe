// Phrases that more than one screen uses.
import ./rules/cut { Step, bars_in }
import ./rules/halves

// Such as "3½ points, 6 bars".
pub fn tally(steps: [Step]) -> Text {
  bars = bars_in(steps)
  half_points = steps.size - bars
  points = if 0 < half_points <= 2 { "point" } else { "points" }
  "{halves.show(half_points)} {points}, {bars.with_noun("bar", "bars")}"
}

pub fn loss(lost: Int) -> Text {
  if lost == 0 { return "Straight" }
  if lost > 0 { "Loses {halves.show(lost)}" } else { "Gains {halves.show(-lost)}" }
}
