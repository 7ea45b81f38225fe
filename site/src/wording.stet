// Phrases that more than one screen uses.
import ./rules/cut { bars_in }
import ./rules/edge { Edge }
import ./rules/halves

pub const cannot_be_cut = "Can't be cut yet"
pub const cannot_be_joined = "Can't be joined yet"

// Such as "3½ points, 6 bars", or "14 sideways, 28 bars".
pub fn tally(edge: Edge) -> Text {
  bars = bars_in(edge.steps)
  if edge.plan.cut.has_sideways() {
    return "{edge.sideways_made()} sideways, {bars.with_noun("bar", "bars")}"
  }

  half_points = edge.steps.size - bars
  points = if 0 < half_points <= 2 { "point" } else { "points" }
  "{halves.show(half_points)} {points}, {bars.with_noun("bar", "bars")}"
}

pub fn loss(lost: Int) -> Text {
  if lost == 0 { return "Straight" }
  if lost > 0 { "Loses {halves.show(lost)}" } else { "Gains {halves.show(-lost)}" }
}
