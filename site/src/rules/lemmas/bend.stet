// Where the bars of a bent cut fall.
part of bend

spec fn bars_of(snips: [Snip]) -> Int { snips.count(snip => snip == :bar) }

spec fn rows_of(snips: [Snip]) -> Int { 2 * snips.count(snip => snip == :point) + bars_of(snips) }

// A bent cut's snips, above the bend, below it, and for any half point at the bottom.
spec data Parts { upper: List<Snip>, lower: List<Snip>, closing: List<Snip> }

proof fn Parts.have_their_bars(self, bent: Cut, depth: Int, on_knot: Bool) {
  require bent.snips == @upper + @lower + @closing, bars_of(@closing) == 0, not bent.has_sideways()
  require rows_of(@upper + @lower) + @closing.size == depth + Int(on_knot)
  require if on_knot { @upper.first() == :point }
  claim bent.bars_above(rows_of(@upper) - Int(on_knot), on_knot) == bars_of(@upper)
  claim bent.bars_above(depth, on_knot) == bars_of(@upper + @lower)

  prove rows_of(bent.snips) == rows_of(@upper + @lower) + 2 * @closing.size

  bars_after(bent, @upper, @lower + @closing, on_knot)
  bars_after(bent, @upper + @lower, @closing, on_knot)
  bars_after(bent, bent.snips, [], on_knot)
  bent.bars_add_up(depth - @closing.size, depth, on_knot)
  bent.bars_add_up(depth, depth + @closing.size, on_knot)
}

// Where the first snips of a cut end, the edge has had just their bars.
proof fn bars_after(written: Cut, first: [Snip], rest: [Snip], on_knot: Bool) {
  require written.snips == first + rest, written.head_start(on_knot) == Int(on_knot)
  require rows_of(first) >= Int(on_knot)
  claim written.bars_above(rows_of(first) - Int(on_knot), on_knot) == bars_of(first)

  steps_are_counted(first)
  prove written.written_steps() == first.flat_map(steps_of) + rest.flat_map(steps_of)
  first_repeat_is_as_written(written, rows_of(first))
  written.only_shifts_from_a_knot(rows_of(first) - Int(on_knot))
}

proof fn one_corner_sets_every_row(plan: EdgePlan, loss: Int, depth: Int, on_knot: Bool) {
  require loss.abs() < depth, plan.cut.bars_above(depth, on_knot) == loss.abs()
  require (plan.lean == :outward) == (loss < 0)

  spec corner = if loss < 0 {
    first_bar_row(-loss, depth, on_knot) - loss
  } else {
    last_bar_row(loss, depth, on_knot) - loss
  }

  claim if plan.loss_above(corner, on_knot) == min(loss, 0) {
    every row in 0..=depth {
      plan.loss_above(row, on_knot) <= gathered_loss(row, loss, depth, on_knot)
    }
  }

  if plan.loss_above(corner, on_knot) == min(loss, 0) {
    prove every row in 0..=depth {
      plan.loss_above(row, on_knot) <= gathered_loss(row, loss, depth, on_knot)
    } by {
      plan.cut.bars_add_up(min(row, corner), max(row, corner), on_knot)
    }
  }
}

internal proof fn an_odd_half_point_is_last(written: Cut, depth: Int, on_knot: Bool) {
  require depth >= 0

  spec bars = written.bars_above(depth, on_knot)
  claim 0 <= last_bar_row(bars, depth, on_knot) <= depth
  claim written.bars_above(last_bar_row(bars, depth, on_knot), on_knot) == bars

  if not written.snips.has(:point) {
    written.only_bars(depth, on_knot)
  } else if depth > 0 {
    points_take_two_rows(written, depth - 1, on_knot)
  }
}
