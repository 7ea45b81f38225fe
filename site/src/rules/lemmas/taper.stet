// Why only a tight taper on one edge runs out of netting, and why bending that edge makes room.
part of taper

// A steep edge outruns any edge of points and bars, so the panel is narrowest at its top or bottom.
proof fn a_steep_taper_has_room(taper: Taper, plan: Plan) {
  require not taper.keeps_sideways(), taper.has_an_even_cut(), not taper.is_within_reach()
  require taper.is_steeply_met_by(plan)
  claim plan.can_be_cut()

  steep_edges_share_the_excess(taper, plan)
  prove every row in 0..=plan.depth { plan.bare_width(row) >= one_mesh } by {
    plan.left.goes_one_way(row, plan.depth, false)
    plan.right.goes_one_way(row, plan.depth, plan.top % 2 == 1)
  }
}

proof fn steep_edges_share_the_excess(taper: Taper, plan: Plan) {
  require taper.is_steeply_met_by(plan), taper.has_an_even_cut(), not taper.is_within_reach()
  claim plan.most_sideways() <= most_made

  plan.left.goes_one_way(0, plan.depth, false)
  plan.right.goes_one_way(0, plan.depth, plan.top % 2 == 1)
}

proof fn only_a_tight_taper_runs_out(taper: Taper, plan: Plan, row: Int) {
  require not taper.keeps_sideways()
  require taper.is_evenly_met_by(plan), 0 <= row <= plan.depth, plan.bare_width(row) < one_mesh
  claim taper.keeps_an_edge() and taper.needs_one_edge_to_make_room() and taper.is_tight_at(row)

  // An edge only ever leans one way, so it's furthest in at one of its corners.
  plan.left.cut.bars_add_up(row, plan.depth, false)
  plan.right.cut.bars_add_up(row, plan.depth, plan.top % 2 == 1)
  prove taper.keeps_an_edge()

  // The new edge is less than a mesh inside the ruled line.
  spec room = taper.top - taper.kept_loss_above(row)
  spec new_inset = room - plan.counted_width(row)
  prove new_inset * taper.depth - taper.new_loss() * row < one_mesh * taper.depth

  prove room * taper.depth <= (new_inset + one_mesh) * taper.depth
}

// A row's width once every bar of the new edge is gathered.
spec fn Taper.gathered_width(self, row: Int) -> Int {
  starts_on_knot = @kept is :left(_) and @top % 2 == 1
  @top - @kept_loss_above(row) - bend.gathered_loss(row, @new_loss(), @depth, starts_on_knot)
}

// The kept edge can't outrun a run of bars, except beside a half point at a corner. There the panel
// has half a mesh to spare, or else the kept edge has a half point too.
proof fn there_is_always_room(taper: Taper, row: Int) {
  require taper.is_within_reach(), taper.keeps_an_edge(), 0 <= row <= taper.depth
  require not taper.keeps_sideways()
  claim taper.gathered_width(row) >= one_mesh

  if taper.kept is :left(keeping) | :right(keeping) {
    spec on_knot = taper.kept is :right(_) and taper.top % 2 == 1
    if row < taper.depth { keeping.cut.bars_add_up(row, taper.depth - 1, on_knot) }
    bend.an_odd_half_point_is_last(keeping.cut, taper.depth, on_knot)
  }
}
