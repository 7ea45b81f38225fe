// How much width a written cut takes off by each row.
part of edge

// The half meshes of width that the written cut takes off above a row, or adds if it's negative.
pub spec fn EdgePlan.loss_above(self, row: Int, starts_on_knot: Bool) -> Int {
  across = @cut.bars_above(row, starts_on_knot) + one_mesh * made_above(@cut, row)
  if @lean == :outward { -across } else { across }
}

// Those that are due in the bottom row aren't made.
pub spec fn EdgePlan.sideways_in(self, row: Int, depth: Int) -> Int {
  if row < depth { made_above(@cut, row + 1) - made_above(@cut, row) } else { 0 }
}

// A T's knot stays in the panel, so it adds to its own row, or takes off from the next.
pub spec fn EdgePlan.loss_at(self, row: Int, depth: Int, starts_on_knot: Bool) -> Int {
  added = if @lean == :outward { @sideways_in(row, depth) } else { 0 }
  @loss_above(row, starts_on_knot) - one_mesh * added
}
