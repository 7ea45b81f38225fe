// Facts about the steps of any cut, which the other modules' proofs build on.
part of cut

internal proof fn Cut.bars_add_up(self, upper: Int, lower: Int, starts_on_knot: Bool) {
  require 0 <= upper <= lower
  claim 0 <= @bars_above(upper, starts_on_knot) <= @bars_above(lower, starts_on_knot)
  claim @bars_above(lower, starts_on_knot) - @bars_above(upper, starts_on_knot) <= lower - upper

  if upper < lower { @bars_add_up(upper, lower - 1, starts_on_knot) }
}

internal proof fn Cut.only_bars(self, row: Int, starts_on_knot: Bool) {
  require row >= 0, not @snips.has(:point)
  claim @bars_above(row, starts_on_knot) == row

  prove every step in @written_steps() { step == :bar }

  if row > 0 { @only_bars(row - 1, starts_on_knot) }
}

internal proof fn Cut.only_shifts_from_a_knot(self, row: Int) {
  require row >= 0
  claim @bars_above(row, true) == @bars_above(max(0, row + @head_start(true)), false)

  prove @written_steps() == steps_of(@snips[0]) + @snips[1..].flat_map(steps_of)

  if row > 0 { @only_shifts_from_a_knot(row - 1) }
}

internal proof fn steps_are_counted(snips: [Snip]) {
  spec bars = snips.count(snip => snip == :bar)
  claim snips.flat_map(steps_of).size == 2 * snips.count(snip => snip == :point) + bars
  claim snips.flat_map(steps_of).count(step => step == :bar) == bars

  if snips.size > 0 { steps_are_counted(snips[..snips.size - 1]) }
}

internal proof fn first_repeat_is_as_written(written: Cut, row: Int) {
  require 0 <= row <= written.written_steps().size
  claim written.bars_above(row, false) == written.written_steps()[..row].count(step => step == :bar)

  if row > 0 { first_repeat_is_as_written(written, row - 1) }
}

// An edge is in the middle of a point just when it has had an odd number of half points.
internal proof fn points_take_two_rows(written: Cut, row: Int, on_knot: Bool) {
  require row >= 0, written.snips.has(:point)

  spec half_points = Int(on_knot) + row - written.bars_above(row, on_knot)
  claim half_points.floor_mod(2) == Int(written.step_below(row, on_knot) == :off_point)

  if row > 0 {
    points_take_two_rows(written, row - 1, on_knot)
    a_point_is_finished(written, row - 1, on_knot)
  } else {
    prove written.written_steps()
      == steps_of(written.snips[0]) + written.snips[1..].flat_map(steps_of)
  }
}

proof fn a_point_is_finished(written: Cut, row: Int, on_knot: Bool) {
  require row >= 0
  claim (written.step_below(row, on_knot) == :onto_point)
    == (written.step_below(row + 1, on_knot) == :off_point)

  points_are_whole(written.snips)
}

proof fn points_are_whole(snips: [Snip]) {
  spec steps = snips.flat_map(steps_of)
  claim steps.first() != :off_point and steps.last() != :onto_point
  claim every at in 1..steps.size { (steps[at - 1] == :onto_point) == (steps[at] == :off_point) }

  if snips.size > 0 { points_are_whole(snips[..snips.size - 1]) }
}

// A cut with a point opens with half of one just when it starts on a knot.
internal proof fn opens_with_half_a_point(written: Cut, depth: Count) {
  claim if written.snips.has(:point) {
    written.steps(depth, true)[0] == :off_point and written.steps(depth, false)[0] != :off_point
  }

  prove written.written_steps()
    == steps_of(written.snips[0]) + written.snips[1..].flat_map(steps_of)
}

internal proof fn bars_ignore_the_knot(written: Cut, row: Int) {
  require row >= 0, not written.snips.has(:point)
  claim written.bars_above(row, true) == written.bars_above(row, false)
}

// If a cut is all points or all bars, it doesn't matter how many of them are in its repeat.
internal proof fn one_kind_of_snip(written: Cut, kind: Snip, row: Int, on_knot: Bool) {
  require row >= 0, kind != :sideways, every snip in written.snips { snip == kind }
  claim written.step_below(row, on_knot) == step_of_only(kind, row + Int(on_knot))
  claim written.bars_above(row, on_knot) == if kind == :bar { row } else { 0 }

  steps_alternate(written.snips, kind)
  if row > 0 { one_kind_of_snip(written, kind, row - 1, on_knot) }
}

spec fn step_of_only(kind: Snip, at: Int) -> Step {
  if kind == :bar { :bar } else if at % 2 == 0 { :onto_point } else { :off_point }
}

proof fn steps_alternate(snips: [Snip], kind: Snip) {
  require kind != :sideways, every snip in snips { snip == kind }
  claim snips.flat_map(steps_of).size == if kind == :bar { snips.size } else { 2 * snips.size }
  claim every at, step in snips.flat_map(steps_of) { step == step_of_only(kind, at) }

  if snips.size > 0 { steps_alternate(snips[..snips.size - 1], kind) }
}
