// That a mirror is its panel turned over, and that a second copy is only asked for when needed.
part of mirror

// A mirror's entry, worked out like any other, gives the panel turned left for right.
pub proof fn is_the_panel_turned(entry: PanelEntry, turned: PanelEntry, panel: Panel) {
  require entry.outcome() == :ready(panel), of(entry) == :ready(turned)
  claim turned.left == entry.right and turned.right == entry.left
  claim turned.outcome() is :ready(made) and mirrors(made, panel)

  prove entry.plan() == some(panel.plan())
  prove turned.plan() == some(swapped(panel.plan()))

  swapped_can_be_cut(panel.plan())
  if turned.outcome() is :ready(made) { swapped_panel_mirrors(panel, made) }
}

// Where the sheet asks for a second copy, no counts and cuts would give the mirror directly.
pub proof fn second_copy_is_the_only_way(entry: PanelEntry, panel: Panel, other: Panel) {
  require entry.outcome() == :ready(panel), of(entry) is :needs_second_copy
  claim not mirrors(other, panel)

  opens_with_half_a_point(panel.left.plan.cut, panel.depth)
  opens_with_half_a_point(panel.right.plan.cut, panel.depth)
}

// The two pieces that are cut match knot for knot, when one is turned over onto the other.
pub proof fn pair_matches(entry: PanelEntry, turned: PanelEntry, panel: Panel, made: Panel) {
  require of(entry) == :ready(turned)
  require entry.outcome() == :ready(panel), turned.outcome() == :ready(made)

  // The top row's first knot, at 1, lands on its last.
  spec last = if panel.top % 2 == 1 { panel.top } else { panel.top - 1 }
  claim every x: Int {
    every row: Int { is_knot(panel, x, row) == is_knot(made, 1 + last - x, row) }
  }

  is_the_panel_turned(entry, turned, panel)
  knots_turn_over(panel, made)
}

// The edges have changed places whole: their cuts, slants, steps, T's and place in every row.
pub spec fn mirrors(turned: Panel, panel: Panel) -> Bool {
  (turned.top, turned.depth, turned.finish()) == (panel.top, panel.depth, panel.finish())
    and turned.left == panel.right
    and turned.right == panel.left
}
