// That the twine holds a panel together.
part of twine

// A panel is one piece of netting, with no loose knot.
pub proof fn every_knot_is_tied_in(panel: Panel, knot: Knot) {
  require is_knot(panel, knot.x, knot.row)
  claim any way: Way { leads_to_corner(panel, knot.x, knot.row, way.bars) }

  no_knot_is_loose(panel, knot)
  spec upper = if is_tied_to(panel, knot.x, knot.row - 1) { knot.row - 1 } else { knot.row }
  follow_zigzag(panel, knot.x, knot.row, upper)

  // The way goes along each zigzag in turn, from this knot's up to the top one.
  prove leads_to_corner(panel, knot.x, knot.row, bars_to_corner(panel, knot.x, upper))
}

// The top left knot can be reached from this one along so many bars, or fewer. There's twine
// between any two knots that are half a mesh apart each way, and `strands` draws just that.
pub spec fn leads_to_corner(panel: Panel, x: Int, row: Int, bars: Int) -> Bool {
  decreases max(bars, 0)

  if not is_knot(panel, x, row) { return false }
  if x == 1 and row == 0 { return true }
  bars > 0
    and (leads_to_corner(panel, x - 1, row - 1, bars - 1)
      or leads_to_corner(panel, x + 1, row - 1, bars - 1)
      or leads_to_corner(panel, x - 1, row + 1, bars - 1)
      or leads_to_corner(panel, x + 1, row + 1, bars - 1))
}

// An `any` over a plain Int only covers 64 bits, and nothing here bounds the length of a way. In a
// spec record the number has no limit.
pub spec data Way { bars: Int }
