// Why swapping a panel's cuts turns it over, unless an odd half mesh changes how one of them opens.
part of mirror

spec fn swaps_cleanly(plan: Plan) -> Bool {
  plan.top % 2 == 0 or not (plan.left.cut.snips.has(:point) or plan.right.cut.snips.has(:point))
}

spec fn swapped(plan: Plan) -> Plan { Plan { ..plan, left: plan.right, right: plan.left } }

proof fn swapped_can_be_cut(plan: Plan) {
  require plan.can_be_cut(), swaps_cleanly(plan)
  claim swapped(plan).can_be_cut()

  prove every row in 0..=plan.depth { swapped(plan).bare_width(row) == plan.bare_width(row) } by {
    if plan.top % 2 == 1 {
      // The left cut now starts on a knot.
      bars_ignore_the_knot(plan.left.cut, row)

      // The right cut no longer does.
      bars_ignore_the_knot(plan.right.cut, row)
    }
  }
}

proof fn swapped_panel_mirrors(one: Panel, other: Panel) {
  require swaps_cleanly(one.plan()), other.plan() == swapped(one.plan())
  claim mirrors(other, one)

  prove other.left.steps == one.right.steps and other.right.steps == one.left.steps

  same_steps_make_the_same_edge(other.left, one.right)

  // The same goes for the other side.
  same_steps_make_the_same_edge(other.right, one.left)
}

proof fn knots_turn_over(one: Panel, other: Panel) {
  require mirrors(other, one), swaps_cleanly(one.plan())
  claim every x: Int {
    every row: Int {
      is_knot(one, x, row) == is_knot(other, one.top + one.top % 2 - x, row)
    }
  } by {
    // Below an odd half, both edges are all bars, so each row ends on a knot at the right only.
    if one.top % 2 == 1 and 0 <= row <= one.depth {
      one.left.plan.cut.only_bars(row, false)
      one.right.plan.cut.only_bars(row, true)
      prove one.left.insets[row].floor_mod(2) == row % 2
      prove one.right.insets[row].floor_mod(2) == row % 2
    }
  }
}
