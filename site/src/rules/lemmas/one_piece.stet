// Why twine leads from every knot of a panel to its top left one.
part of twine

proof fn no_knot_is_loose(panel: Panel, knot: Knot) {
  require is_knot(panel, knot.x, knot.row)
  claim is_tied_to(panel, knot.x, knot.row - 1) or is_tied_to(panel, knot.x, knot.row + 1)

  if knot.row > 0 {
    panel.left.moves_by_halves(knot.row - 1)
    panel.right.moves_by_halves(knot.row - 1)
  }

  if knot.row < panel.depth {
    panel.left.moves_by_halves(knot.row)
    panel.right.moves_by_halves(knot.row)
  }
}

spec fn is_tied_to(panel: Panel, x: Int, other_row: Int) -> Bool {
  is_knot(panel, x - 1, other_row) or is_knot(panel, x + 1, other_row)
}

// A row's first knot that isn't a T's. It's tied to the row above and to the row below.
spec fn anchor(panel: Panel, row: Int) -> Int {
  if not 0 <= row <= panel.depth { return 0 }
  edge = panel.left.bare_inset(row)
  if edge.floor_mod(2) != row % 2 { edge } else { edge + 1 }
}

spec fn bars_to_corner(panel: Panel, x: Int, upper: Int) -> Int {
  decreases max(upper, 0)
  claim result >= 0

  along = (x - anchor(panel, upper)).abs()
  if upper <= 0 {
    along
  } else {
    along + bars_to_corner(panel, anchor(panel, upper), upper - 1)
  }
}

// The twine between two rows is one zigzag. It leads to the upper row's anchor, which is on the
// zigzag above.
proof fn follow_zigzag(panel: Panel, x: Int, row: Int, upper: Int) {
  decreases bars_to_corner(panel, x, upper) + upper
  require 0 <= upper < panel.depth, upper <= row <= upper + 1
  require is_knot(panel, x, row), is_tied_to(panel, x, 2 * upper + 1 - row)
  claim leads_to_corner(panel, x, row, bars_to_corner(panel, x, upper))

  rows_overlap(panel, upper)
  if x != anchor(panel, upper) {
    spec next = if x < anchor(panel, upper) { x + 1 } else { x - 1 }
    follow_zigzag(panel, next, 2 * upper + 1 - row, upper)
  } else if upper > 0 {
    rows_overlap(panel, upper - 1)
    follow_zigzag(panel, x, row, upper - 1)
  }
}

// This is where it matters that each row is a mesh wide without its T knots.
proof fn rows_overlap(panel: Panel, upper: Int) {
  require 0 <= upper < panel.depth
  claim anchor(panel, 0) == 1
  claim is_knot(panel, anchor(panel, upper), upper)
    and is_tied_to(panel, anchor(panel, upper), upper + 1)
  claim is_knot(panel, anchor(panel, upper + 1), upper + 1)
    and is_tied_to(panel, anchor(panel, upper + 1), upper)

  panel.left.moves_by_halves(upper)
  panel.right.moves_by_halves(upper)
}
