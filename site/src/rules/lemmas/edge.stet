// How any edge moves from row to row.
part of edge

// An edge's bars and T's only add up as it goes down, and with no points it has a bar in every row.
internal proof fn EdgePlan.goes_one_way(self, row: Int, depth: Int, starts_on_knot: Bool) {
  require 0 <= row <= depth

  spec above = @cut.bars_above(row, starts_on_knot)
  spec in_all = @cut.bars_above(depth, starts_on_knot)
  claim 0 <= above <= row and 0 <= in_all - above <= depth - row
  claim if not @cut.snips.has(:point) { above == row and in_all == depth }
  claim 0 <= made_above(@cut, row) and 0 <= @sideways_in(row, depth)
  claim made_above(@cut, row) + @sideways_in(row, depth) <= made_above(@cut, depth)

  @cut.bars_add_up(0, row, starts_on_knot)
  @cut.bars_add_up(row, depth, starts_on_knot)
  if not @cut.snips.has(:point) { @cut.only_bars(depth, starts_on_knot) }

  if row < depth { sideways.made_adds_up(@cut, row + 1, depth) }
}

// Between two rows, an edge goes from the last knot that the knife reaches to the next row's first.
internal proof fn Edge.moves_by_halves(self, row: Int) {
  require 0 <= row < @steps.size

  spec bar = Int(@steps[row] == :bar)
  claim if @plan.lean == :inward {
    @insets[row + 1] == @bare_inset(row) + bar
  } else {
    @bare_inset(row + 1) == @insets[row] - bar
  }

  claim 0 <= @sideways_in(row) and 0 <= @sideways_in(row + 1) and @sideways_in(0) == 0
  claim bar == 1 or (@sideways_in(row) == 0 and @sideways_in(row + 1) == 0)
}

internal proof fn same_steps_make_the_same_edge(one: Edge, other: Edge) {
  require one.plan == other.plan, one.steps == other.steps
  claim one == other
}
