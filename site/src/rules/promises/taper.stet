// What it means to meet a taper or to refuse one, and the promise that no possible one is refused.
part of taper

// If any panel of points and bars has the wanted taper, it isn't refused.
pub proof fn every_possible_taper_is_solved(taper: Taper, panel: Panel) {
  require taper.is_met_by(panel)
  require not panel.left.plan.cut.has_sideways(), not panel.right.plan.cut.has_sideways()
  claim not (taper.solve() fails)

  // Only a taper that's out of reach is refused, and no panel has one of those.
  every_panel_is_within_reach(taper, panel)
}

// A taper is only called too steep if no panel of points and bars, however cut, has that taper.
pub proof fn every_panel_is_within_reach(taper: Taper, panel: Panel) {
  require taper.is_met_by(panel), not taper.adds_sideways_in(panel.plan())
  claim taper.is_within_reach()
}

pub spec fn Taper.is_met_by(self, panel: Panel) -> Bool {
  @keeps_its_edge_in(panel.plan())
    and panel.top == @top
    and panel.depth == @depth
    and panel.finish() == @finish
}

pub spec fn Taper.keeps_its_edge_in(self, plan: Plan) -> Bool {
  match @kept {
    :neither => true
    :left(keeping) => plan.left == keeping
    :right(keeping) => plan.right == keeping
  }
}

// The plan finishes at the wanted width. Each new edge is straight, and two share the taper
// equally.
pub spec fn Taper.is_evenly_met_by(self, plan: Plan) -> Bool {
  is_left_straight = is_straight(plan.left.cut, @depth, false)
  is_right_straight = is_straight(plan.right.cut, @depth, @top % 2 == 1)
  left_loss = plan.left.loss_above(@depth, false)
  right_loss = plan.right.loss_above(@depth, @top % 2 == 1)
  has_its_edges = match @kept {
    :neither => is_left_straight and is_right_straight and (left_loss - right_loss).abs() <= 1
    :left(keeping) => is_right_straight and plan.left == keeping
    :right(keeping) => is_left_straight and plan.right == keeping
  }

  has_its_edges
    and not @adds_sideways_in(plan)
    and plan.top == @top
    and plan.depth == @depth
    and plan.counted_width(@depth) == @finish
}

// The plan finishes at the wanted width. Each new edge is all bars with its T's spread evenly, and
// two lean the same way and share the T's equally, with the left taking an odd one.
pub spec fn Taper.is_steeply_met_by(self, plan: Plan) -> Bool {
  on_left = made_above(plan.left.cut, @depth)
  on_right = made_above(plan.right.cut, @depth)
  has_its_edges = match @kept {
    :neither =>
      @is_steep_edge(plan.left) and @is_steep_edge(plan.right) and 0 <= on_left - on_right <= 1
    :left(keeping) => @is_steep_edge(plan.right) and plan.left == keeping
    :right(keeping) => @is_steep_edge(plan.left) and plan.right == keeping
  }

  has_its_edges
    and plan.top == @top
    and plan.depth == @depth
    and plan.counted_width(@depth) == @finish
}

pub spec fn Taper.is_steep_edge(self, plan: EdgePlan) -> Bool {
  not plan.cut.snips.has(:point)
    and is_evenly_spread(plan.cut, @depth)
    and (plan.lean == :inward) == (@new_loss() > 0)
}

pub spec fn Taper.adds_sideways_in(self, plan: Plan) -> Bool {
  (@kept is not :left(_) and plan.left.cut.has_sideways())
    or (@kept is not :right(_) and plan.right.cut.has_sideways())
}

// What the edge that's kept has taken off the width by this row.
pub spec fn Taper.kept_loss_above(self, row: Int) -> Int {
  match @kept {
    :neither => 0
    :left(keeping) => keeping.loss_above(row, false)
    :right(keeping) => keeping.loss_above(row, @top % 2 == 1)
  }
}

// How many T's the edge that's kept makes.
pub spec fn Taper.kept_sideways(self) -> Int {
  if @kept is :left(keeping) | :right(keeping) { made_above(keeping.cut, @depth) } else { 0 }
}

// What's left for the new cuts to take off.
pub spec fn Taper.new_loss(self) -> Int { @top - @finish - @kept_loss_above(@depth) }

// The half meshes that the new edges take off or add, if they're all bars.
pub spec fn Taper.most_bars(self) -> Int {
  if @kept is :neither { 2 * @depth } else { @depth }
}

// The half meshes by which the wanted width is beyond what all bars can do.
pub spec fn Taper.excess(self) -> Int { max(0, @new_loss().abs() - @most_bars()) }

pub spec fn Taper.is_within_reach(self) -> Bool { @excess() == 0 }

pub spec fn Taper.has_reach(self, reach: Reach) -> Bool {
  uncut = @top - @kept_loss_above(@depth)
  reach.narrowest == uncut - @most_bars() and reach.widest == uncut + @most_bars()
}

pub spec fn Taper.has_an_even_cut(self) -> Bool {
  is_whole = @excess() % 2 == 0 and @excess() / one_mesh <= most_made
  @kept_sideways() <= most_made and (@is_within_reach() or (@allows_sideways and is_whole))
}

pub spec fn Taper.has_no_even_cut_for(self, refusal: Refusal) -> Bool {
  match refusal {
    :too_steep(reach) => @has_reach(reach) and not @is_within_reach() and not @allows_sideways
    :odd_half => @allows_sideways and @excess() % 2 == 1
    :too_many_sideways =>
      @kept_sideways() > most_made or (@allows_sideways and @excess() / one_mesh > most_made)
    :runs_into_kept_edge => false
  }
}

// One edge leans in so far that the panel would run out if the other didn't lean away from it.
pub spec fn Taper.needs_one_edge_to_make_room(self) -> Bool {
  @top - max(@kept_loss_above(@depth), @new_loss()) < one_mesh
}

// Even if the new edge were a ruled line, this row would be less than two meshes wide.
pub spec fn Taper.is_tight_at(self, row: Int) -> Bool {
  (@top - @kept_loss_above(row)) * @depth - @new_loss() * row < 2 * one_mesh * @depth
}
