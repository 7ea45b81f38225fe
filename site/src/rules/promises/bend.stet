// The most room that a bent edge can leave.
part of bend

// What an edge has taken off by this row, if all of its bars are gathered.
pub spec fn gathered_loss(row: Int, loss: Int, depth: Int, starts_on_knot: Bool) -> Int {
  if loss < 0 {
    return max(loss, min(0, first_bar_row(-loss, depth, starts_on_knot) - row))
  }

  min(loss, max(0, loss + row - last_bar_row(loss, depth, starts_on_knot)))
}

// An edge's bars all lie between these two rows, which leave out half a point at either corner.
pub spec fn first_bar_row(bars: Int, depth: Int, starts_on_knot: Bool) -> Int {
  Int(starts_on_knot and bars < depth)
}

pub spec fn last_bar_row(bars: Int, depth: Int, starts_on_knot: Bool) -> Int {
  depth - (depth - bars - first_bar_row(bars, depth, starts_on_knot)) % 2
}
