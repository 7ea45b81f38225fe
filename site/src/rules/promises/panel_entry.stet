// What the buttons and the box on Panels promise, from what's typed to the panel that it makes.
part of panel_entry

// From the width that's typed, through the cuts that are written into the fields, to the preview.
pub proof fn used_cuts_finish_as_wanted(
  entry: PanelEntry,
  wanted: Str,
  edges: Edges,
  allows_sideways: Bool,
  suggested: Panel,
) {
  require entry.taper(wanted, edges, allows_sideways) is some(taper)
    and taper.solve() returns solved
    and solved.panel == suggested

  spec after = changed(entry, use_cuts_of(suggested, edges))
  claim after.outcome() is :ready(made) and reads_as(wanted, made.finish())
  claim after.outcome() is :ready(made)
    and made.top == suggested.top
    and made.depth == suggested.depth
    and is_same_edge(made.left.plan, suggested.left.plan)
    and is_same_edge(made.right.plan, suggested.right.plan)

  // Nothing is typed over but the edges that were to be recut.
  claim after == match edges {
    :both => PanelEntry { ..entry, left: after.left, right: after.right }
    :left => PanelEntry { ..entry, left: after.left }
    :right => PanelEntry { ..entry, right: after.right }
  }

  prove reads_as(entry.top, suggested.top) and reads_as(entry.depth, suggested.depth)
  prove reads_as(wanted, suggested.finish())
  panel_reads_back(after, suggested)
}

// A cut on the sheet, typed back in, gives the same panel.
pub proof fn printed_cut_gives_the_same_panel(entry: PanelEntry, side: Side) {
  claim changed(entry, :cut(side, entry.edge(side).as_typed())).plan() == entry.plan()
}

// Ticking or clearing "Cut a mirror pair" leaves the panel itself as it was.
pub proof fn pairing_changes_only_the_box(entry: PanelEntry, is_pair: Bool) {
  spec after = changed(entry, :pair(is_pair))
  claim after == PanelEntry { ..entry, is_pair }
  claim after.plan() == entry.plan()
}

pub proof fn stopping_short_gives_a_panel(entry: PanelEntry, offered: Count) {
  require entry.outcome() is :refused(_)
  require entry.plan() is some(plan) and plan.depth_to_stop_at() == some(offered)
  claim changed(entry, stop_at(offered)).outcome() is :ready(made) and made.depth == offered
}

pub spec fn reads_as(typed: Str, count: Int) -> Bool {
  halves.parse(typed) returns parsed and parsed == count
}

pub spec fn EdgeEntry.reads_as(self, plan: EdgePlan) -> Bool {
  notation.parse(@cut) returns cut and cut == plan.cut and @lean == plan.lean
}

// The two take the same steps and T's to any depth, though one's repeat may be longer.
pub spec fn is_same_edge(one: EdgePlan, other: EdgePlan) -> Bool {
  one.lean == other.lean and every row: Size {
    made_above(one.cut, row) == made_above(other.cut, row) and every on_knot: Bool {
      one.cut.step_below(row, on_knot) == other.cut.step_below(row, on_knot)
        and one.cut.bars_above(row, on_knot) == other.cut.bars_above(row, on_knot)
    }
  }
}
