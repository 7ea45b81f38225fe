// Cuts that leave the straight line, to keep clear of a panel's other edge.
import ./cut {
  Cut, Snip, first_repeat_is_as_written, points_take_two_rows, steps_are_counted, steps_of,
}
import ./edge { EdgePlan, Lean }
import ./halves { Count }
import ./rate

part promises/bend
part lemmas/bend

// An edge that takes off `loss`, with some of its bars gathered where they leave the most room.
// That's at the bottom of an edge that narrows, and at the top of one that widens.
pub fn edge_losing(loss: Int, gathered: Size, depth: Count, starts_on_knot: Bool) -> EdgePlan {
  require gathered <= loss.abs() <= depth
  claim result.loss_above(depth, starts_on_knot) == loss and not result.cut.has_sideways()
  claim if gathered == loss.abs() {
    every row in 0..=depth {
      result.loss_above(row, starts_on_knot) <= gathered_loss(row, loss, depth, starts_on_knot)
    }
  }

  bars = loss.abs()
  lean = if loss < 0 { Lean.outward } else { Lean.inward }
  if bars == depth {
    all_bars = Cut { snips: [:bar] }
    prove every row in 0..=depth { all_bars.bars_above(row, starts_on_knot) == row } by {
      all_bars.only_bars(row, starts_on_knot)
    }

    return EdgePlan { cut: all_bars, lean }
  }

  // Half a point can only fall at a corner.
  spare_rows = depth - bars - Int(starts_on_knot)
  opening = List.filled(Int(starts_on_knot), Snip.point)
  closing = List.filled(spare_rows % 2, Snip.point)
  mixed = spread_out(spare_rows / 2, bars - gathered)
  run = List.filled(gathered, Snip.bar)
  (upper, lower) = if loss < 0 { (run, mixed.reversed()) } else { (mixed, run) }
  spec parts = Parts { upper: opening + upper, lower, closing }
  bent = Cut { snips: opening + upper + lower + closing }

  proof parts.have_their_bars(bent, depth, starts_on_knot)
  proof one_corner_sets_every_row(EdgePlan { cut: bent, lean }, loss, depth, starts_on_knot)
  EdgePlan { cut: bent, lean }
}

fn spread_out(points: Size, bars: Size) -> List<Snip> {
  claim result.count(snip => snip == :point) == points
    and result.count(snip => snip == :bar) == bars
  claim not result.has(:sideways)

  if points == 0 { List.filled(bars, Snip.bar) } else { rate.mix(points, bars, true).snips }
}
