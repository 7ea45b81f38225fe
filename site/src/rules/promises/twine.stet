// Which knots, bars and cut ends a panel has, for the claims that its drawing shows just those.
part of twine

// The top row and every second one below it have their knots at the odd places.
pub spec fn is_knot(panel: Panel, x: Int, row: Int) -> Bool {
  0 <= row <= panel.depth
    and x.floor_mod(2) != row % 2
    and panel.left.insets[row] <= x <= panel.top - panel.right.insets[row]
}

pub spec fn has_twine(panel: Panel, leg: Leg) -> Bool {
  is_knot(panel, leg.top.x, leg.top.row) and is_knot(panel, leg.top.x + leg.slant, leg.top.row + 1)
}

pub spec fn is_down_from(top: Knot, knot: Knot, slant: Int) -> Bool {
  knot.row >= top.row
    and knot.row - top.row == if slant == 1 { knot.x - top.x } else { top.x - knot.x }
}

pub spec fn Strand.is_diagonal(self) -> Bool {
  @top != @bottom and (is_down_from(@top, @bottom, 1) or is_down_from(@top, @bottom, -1))
}

pub spec fn Strand.draws(self, leg: Leg) -> Bool {
  is_down_from(@top, leg.top, leg.slant)
    and is_down_from(leg.top, @bottom, leg.slant)
    and leg.top != @bottom
}

pub spec fn times_drawn(drawn: [Strand], leg: Leg) -> Int {
  drawn.count(strand => strand.draws(leg))
}

// This leg leads out of the panel on this side, from a knot to a place that's past the edge.
pub spec fn is_cut_through(panel: Panel, side: Side, knot: Knot, lost: Knot) -> Bool {
  is_knot(panel, knot.x, knot.row)
    and 0 <= lost.row <= panel.depth
    and (lost.x - knot.x).abs() == 1
    and (lost.row - knot.row).abs() == 1
    and if side == :left {
      lost.x < panel.left_at(lost.row)
    } else {
      lost.x > panel.right_at(lost.row)
    }
}

// A row's T knots are those past where its edge would be without them.
pub spec fn is_sideways_knot(panel: Panel, side: Side, knot: Knot) -> Bool {
  is_knot(panel, knot.x, knot.row)
    and if side == :left {
      knot.x < panel.left.bare_inset(knot.row)
    } else {
      knot.x > panel.top - panel.right.bare_inset(knot.row)
    }
}

// It's cut through, and marked as a T's if its knot is one, or else with the edge's step there.
pub spec fn LooseEnd.is_on(self, panel: Panel, side: Side) -> Bool {
  if not is_cut_through(panel, side, @knot, @lost_knot) { return false }
  if is_sideways_knot(panel, side, @knot) { return @snip == :sideways }
  steps = if side == :left { panel.left.steps } else { panel.right.steps }
  @snip == if steps[@upper_row()] == :bar { Snip.bar } else { Snip.point }
}

pub spec fn LooseEnd.upper_row(self) -> Int { min(@knot.row, @lost_knot.row) }
