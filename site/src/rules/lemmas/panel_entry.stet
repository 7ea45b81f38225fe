// Why cuts that are written into the fields make the panel that they came from.
part of panel_entry

proof fn panel_reads_back(entry: PanelEntry, suggested: Panel) {
  require reads_as(entry.top, suggested.top), reads_as(entry.depth, suggested.depth)
  require entry.left == EdgeEntry.of(suggested.left.plan)
    or entry.left.reads_as(suggested.left.plan)
  require entry.right == EdgeEntry.of(suggested.right.plan)
    or entry.right.reads_as(suggested.right.plan)
  claim entry.outcome() is :ready(made)
    and made.finish() == suggested.finish()
    and made.top == suggested.top
    and made.depth == suggested.depth
    and is_same_edge(made.left.plan, suggested.left.plan)
    and is_same_edge(made.right.plan, suggested.right.plan)

  edge_reads_back(suggested.left.plan)
  edge_reads_back(suggested.right.plan)
  panel.every_panel_is_cut_to_its_plan(suggested)
  if entry.plan() is some(typed) {
    prove is_same_edge(typed.left, suggested.left.plan)
      and is_same_edge(typed.right, suggested.right.plan)
    prove every row in 0..=typed.depth {
      typed.counted_width(row) == suggested.plan().counted_width(row)
        and typed.bare_width(row) == suggested.plan().bare_width(row)
    } by {
      same_edges_lose_alike(typed.left, suggested.left.plan, row, typed.depth, false)
      same_edges_lose_alike(typed.right, suggested.right.plan, row, typed.depth, typed.top % 2 == 1)
    }

    prove typed.can_be_cut()
  }
}

proof fn same_edges_lose_alike(
  one: EdgePlan,
  other: EdgePlan,
  row: Size,
  depth: Count,
  on_knot: Bool,
) {
  require is_same_edge(one, other), row <= depth
  claim one.loss_at(row, depth, on_knot) == other.loss_at(row, depth, on_knot)
  claim one.sideways_in(row, depth) == other.sideways_in(row, depth)
}

proof fn edge_reads_back(plan: EdgePlan) {
  claim EdgeEntry.of(plan).plan() is some(back) and is_same_edge(back, plan)

  if EdgeEntry.of(plan).plan() is some(back) and back.cut != plan.cut {
    prove not plan.cut.has_sideways() and not back.cut.has_sideways()
    prove every row: Size {
      every on_knot: Bool {
        back.cut.step_below(row, on_knot) == plan.cut.step_below(row, on_knot)
          and back.cut.bars_above(row, on_knot) == plan.cut.bars_above(row, on_knot)
      }
    } by {
      one_kind_of_snip(back.cut, back.cut.snips[0], row, on_knot)
      one_kind_of_snip(plan.cut, back.cut.snips[0], row, on_knot)
    }
  }
}
