// Why the strands draw each bar once: going up from a bar leads to just one knot, which is on the
// rim. And which legs a T cuts.
part of twine

// A knot of the top row, or a T's, or one that has no other kind of knot on one side.
spec fn is_on_rim(panel: Panel, x: Int, row: Int) -> Bool {
  is_knot(panel, x, row)
    and (row == 0
      or x - 2 < panel.left.bare_inset(row)
      or x + 2 > panel.top - panel.right.bare_inset(row))
}

spec fn x_along(from: Knot, row: Int, slant: Int) -> Int {
  if slant == 1 { from.x + (row - from.row) } else { from.x - (row - from.row) }
}

spec fn is_unbroken(panel: Panel, top: Knot, bottom: Knot, slant: Int) -> Bool {
  is_down_from(top, bottom, slant)
    and every row in top.row..=bottom.row { is_knot(panel, x_along(top, row, slant), row) }
}

// Goes up a diagonal to its first knot.
spec fn first_knot(panel: Panel, knot: Knot, slant: Slant) -> Knot {
  decreases max(knot.row, 0)
  claim not is_knot(panel, result.x - slant, result.row - 1)
  claim if is_knot(panel, knot.x, knot.row) { is_unbroken(panel, result, knot, slant) }

  if not is_knot(panel, knot.x - slant, knot.row - 1) { return knot }
  first_knot(panel, Knot { x: knot.x - slant, row: knot.row - 1 }, slant)
}

spec fn starts_at(panel: Panel, top: Knot, leg: Leg) -> Bool {
  has_twine(panel, leg) and first_knot(panel, leg.top, leg.slant) == top
}

spec fn starts_among(panel: Panel, tops: [Knot], leg: Leg) -> Int {
  if has_twine(panel, leg) { tops.count_of(first_knot(panel, leg.top, leg.slant)) } else { 0 }
}

proof fn strand_draws_its_own(panel: Panel, strand: Strand, slant: Slant) {
  require is_unbroken(panel, strand.top, strand.bottom, slant)
  require not is_knot(panel, strand.top.x - slant, strand.top.row - 1)
  require not is_knot(panel, strand.bottom.x + slant, strand.bottom.row + 1)
  claim every leg: Leg {
    strand.draws(leg) == (leg.slant == slant and starts_at(panel, strand.top, leg))
  }
}

proof fn strand_starts_on_rim(panel: Panel, leg: Leg) {
  spec first = first_knot(panel, leg.top, leg.slant)
  claim if has_twine(panel, leg) { is_on_rim(panel, first.x, first.row) }

  if has_twine(panel, leg) and first.row > 0 {
    panel.left.moves_by_halves(first.row - 1)
    panel.right.moves_by_halves(first.row - 1)
  }
}

// A T's knot has just its two legs on one side cut, and they're all the legs that are marked so.
proof fn sideways_legs_are_cut(panel: Panel, side: Side, end: LooseEnd) {
  spec down = if panel.edge(side).plan.lean == :inward { 1 } else { -1 }
  claim (end.is_on(panel, side) and end.snip == :sideways)
    == (is_sideways_knot(panel, side, end.knot)
      and end.snip == :sideways
      and end.lost_knot.row == end.knot.row + down
      and (end.lost_knot.x - end.knot.x).abs() == 1)

  spec row = end.knot.row
  if 0 <= row < panel.depth { panel.edge(side).moves_by_halves(row) }
  if 0 < row <= panel.depth { panel.edge(side).moves_by_halves(row - 1) }
}

proof fn row_has_each_once(knots: [Knot], first: Int, row: Int) {
  require every at, knot in knots { knot.row == row and knot.x == first + 2 * at }
  claim every knot: Knot {
    knots.count_of(knot) == Int(
      knot.row == row and first <= knot.x < first + 2 * knots.size and (knot.x - first) % 2 == 0
    )
  }

  if knots.size > 0 { row_has_each_once(knots[..knots.size - 1], first, row) }
}
