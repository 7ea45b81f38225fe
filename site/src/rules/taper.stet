// Works out the cuts that bring a panel to a wanted finishing width.
import ./bend
import ./edge { Edge, EdgePlan }
import ./halves { Count, one_mesh }
import ./panel { Panel, Plan, ends_in_half_mesh }
import ./rate
import ./straightness { is_straight }

// The edges that get a new cut. If only one does, the other keeps the cut that it has.
pub type Recut = both | left(keeping: EdgePlan) | right(keeping: EdgePlan)

pub data Taper { top: Count, depth: Count, finish: Count, recut: Recut }

// The finishing widths that all bars would give, leaning in and leaning out.
pub data Reach { narrowest: Int, widest: Int }

pub data TooSteep { reach: Reach }

pub fn Taper.solve(self) -> Panel fails TooSteep {
  claim succeeds == @is_within_reach()
  claim if succeeds { @is_met_by(result) }
  claim if @recut is :both { succeeds == ((@top - @finish).abs() <= 2 * @depth) }
  claim if fails refusal { refusal.reach == @reach() }

  // An edge is only bent if the even cut runs out, and never in a taper that has room to spare.
  claim if succeeds and not @is_evenly_met_by(result.plan()) {
    @recut is not :both
      and not @suggestion().can_be_cut()
      and @needs_one_edge_to_make_room()
      and any row in 0..=@depth { @is_tight_at(row) }
  }

  reach = @reach()
  if not (reach.narrowest <= @finish <= reach.widest) { fail TooSteep { reach } }

  plan = @suggestion()
  Panel(plan) catch faults {
    proof only_a_tight_taper_runs_out(self, plan, faults.edges_meet_at else 0)
    @bend_to_fit()
  }
}

// Gathers as few of the new edge's bars as will keep it clear of the other edge.
fn Taper.bend_to_fit(self) -> Panel {
  proved require @is_within_reach(), @recut is not :both
  claim @is_met_by(result)

  bars = (@top - @finish - @kept_loss()).abs()
  for gathered in 0..=bars {
    return Panel(@bent(gathered)) catch _ {
      // The last try always fits, so the panic below is never reached.
      prove gathered < bars
      continue
    }
  }

  panic("there's room once every bar is gathered")
}

fn Taper.bent(self, gathered: Size) -> Plan {
  proved require @is_within_reach(), @recut is not :both, gathered <= @new_loss().abs()
  claim @keeps_its_edge_in(result) and result.top == @top and result.depth == @depth
  claim result.counted_width(@depth) == @finish
  claim if gathered == @new_loss().abs() { result.can_be_cut() }

  prove every row in 0..=@depth { @gathered_width(row) >= one_mesh } by {
    there_is_always_room(self, row)
  }

  loss = @top - @finish - @kept_loss()
  (left, right) = match @recut {
    :both => panic("two new edges never meet")
    :left(keeping) => (bend.edge_losing(loss, gathered, @depth, false), keeping)
    :right(keeping) => (keeping, bend.edge_losing(loss, gathered, @depth, ends_in_half_mesh(@top)))
  }

  Plan { top: @top, depth: @depth, left, right }
}

pub fn Taper.suggestion(self) -> Plan {
  proved require @is_within_reach()
  claim @is_evenly_met_by(result)

  loss = @top - @finish - @kept_loss()
  (left, right) = match @recut {
    :both => (@left_losing(loss / 2), @right_losing(loss - loss / 2))
    :left(keeping) => (@left_losing(loss), keeping)
    :right(keeping) => (keeping, @right_losing(loss))
  }

  Plan { top: @top, depth: @depth, left, right }
}

pub spec fn Taper.is_within_reach(self) -> Bool { @reach().narrowest <= @finish <= @reach().widest }

// The plan finishes at the wanted width. Each new edge is straight, and two share the taper
// equally.
pub spec fn Taper.is_evenly_met_by(self, plan: Plan) -> Bool {
  is_left_straight = is_straight(plan.left.cut, @depth, false)
  is_right_straight = is_straight(plan.right.cut, @depth, @top % 2 == 1)
  left_loss = plan.left.loss_above(@depth, false)
  right_loss = plan.right.loss_above(@depth, @top % 2 == 1)
  has_its_edges = match @recut {
    :both => is_left_straight and is_right_straight and (left_loss - right_loss).abs() <= 1
    :left(keeping) => is_left_straight and plan.right == keeping
    :right(keeping) => is_right_straight and plan.left == keeping
  }

  has_its_edges
    and plan.top == @top
    and plan.depth == @depth
    and plan.counted_width(@depth) == @finish
}

// What the edge that's kept has taken off the width by this row.
pub spec fn Taper.kept_loss_above(self, row: Int) -> Int {
  match @recut {
    :both => 0
    :left(keeping) => keeping.loss_above(row, @top % 2 == 1)
    :right(keeping) => keeping.loss_above(row, false)
  }
}

// What's left for the new cuts to take off.
pub spec fn Taper.new_loss(self) -> Int { @top - @finish - @kept_loss_above(@depth) }

// One edge leans in so far that the panel would run out if the other didn't lean away from it.
pub spec fn Taper.needs_one_edge_to_make_room(self) -> Bool {
  @top - max(@kept_loss_above(@depth), @new_loss()) < one_mesh
}

// Even if the new edge were a ruled line, this row would be less than two meshes wide.
pub spec fn Taper.is_tight_at(self, row: Int) -> Bool {
  (@top - @kept_loss_above(row)) * @depth - @new_loss() * row < 2 * one_mesh * @depth
}

pub spec fn Taper.keeps_its_edge_in(self, plan: Plan) -> Bool {
  match @recut {
    :both => true
    :left(keeping) => plan.right == keeping
    :right(keeping) => plan.left == keeping
  }
}

pub spec fn Taper.is_met_by(self, panel: Panel) -> Bool {
  @keeps_its_edge_in(panel.plan())
    and panel.top == @top
    and panel.depth == @depth
    and panel.finish() == @finish
}

pub fn Taper.reach(self) -> Reach {
  spec new_edges = if @recut is :both { 2 } else { 1 }
  claim result.narrowest == @top - @kept_loss_above(@depth) - new_edges * @depth
  claim result.widest == @top - @kept_loss_above(@depth) + new_edges * @depth

  uncut = @top - @kept_loss()
  most_bars = if @recut is :both { 2 * @depth } else { @depth }
  Reach { narrowest: uncut - most_bars, widest: uncut + most_bars }
}

// The least depth in which both edges together can make this taper.
pub fn Taper.least_depth(self) -> Int {
  claim 2 * (result - 1) < (@top - @finish).abs() <= 2 * result

  (@top - @finish).abs().ceil_div(2)
}

// A taper is only called too steep if no panel of points and bars, however cut, has that taper.
pub proof fn every_panel_is_within_reach(taper: Taper, panel: Panel) {
  require taper.is_met_by(panel)
  claim taper.reach().narrowest <= taper.finish <= taper.reach().widest
}

// If any panel of points and bars has the wanted taper, it isn't refused.
pub proof fn every_possible_taper_is_solved(taper: Taper, panel: Panel) {
  require taper.is_met_by(panel)
  claim taper.solve() succeeds

  // Only a taper that's out of reach is refused, and no panel has one of those.
  every_panel_is_within_reach(taper, panel)
}

proof fn only_a_tight_taper_runs_out(taper: Taper, plan: Plan, row: Int) {
  require taper.is_evenly_met_by(plan), 0 <= row <= plan.depth, plan.counted_width(row) < one_mesh
  claim taper.recut is not :both and taper.needs_one_edge_to_make_room() and taper.is_tight_at(row)

  // An edge only ever leans one way, so it's furthest in at one of its corners.
  plan.left.cut.bars_add_up(row, plan.depth, false)
  plan.right.cut.bars_add_up(row, plan.depth, plan.top % 2 == 1)
  prove taper.recut is not :both

  // The new edge is less than a mesh inside the ruled line.
  spec room = taper.top - taper.kept_loss_above(row)
  spec new_inset = room - plan.counted_width(row)
  prove new_inset * taper.depth - taper.new_loss() * row < one_mesh * taper.depth by {
    cases taper.recut
  }

  prove room * taper.depth <= (new_inset + one_mesh) * taper.depth
}

// A row's width once every bar of the new edge is gathered.
spec fn Taper.gathered_width(self, row: Int) -> Int {
  starts_on_knot = @recut is :right(_) and @top % 2 == 1
  @top - @kept_loss_above(row) - bend.gathered_loss(row, @new_loss(), @depth, starts_on_knot)
}

// The kept edge can't outrun a run of bars, except beside a half point at a corner. There the panel
// has half a mesh to spare, or else the kept edge has a half point too.
proof fn there_is_always_room(taper: Taper, row: Int) {
  require taper.is_within_reach(), taper.recut is not :both, 0 <= row <= taper.depth
  claim taper.gathered_width(row) >= one_mesh

  if taper.recut is :left(kept) | :right(kept) {
    spec on_knot = taper.recut is :left(_) and taper.top % 2 == 1
    if row < taper.depth { kept.cut.bars_add_up(row, taper.depth - 1, on_knot) }
    bend.an_odd_half_point_is_last(kept.cut, taper.depth, on_knot)
  }
}

fn Taper.kept_loss(self) -> Int {
  match @recut {
    :both => 0
    :left(keeping) => Edge(keeping, @depth, ends_in_half_mesh(@top)).loss()
    :right(keeping) => Edge(keeping, @depth, false).loss()
  }
}

fn Taper.left_losing(self, loss: Int) -> EdgePlan { edge_losing(loss, @depth, false) }

fn Taper.right_losing(self, loss: Int) -> EdgePlan {
  edge_losing(loss, @depth, ends_in_half_mesh(@top))
}

fn edge_losing(loss: Int, depth: Count, starts_on_knot: Bool) -> EdgePlan {
  EdgePlan {
    cut: rate.cut_with(loss.abs(), depth, starts_on_knot),
    lean: if loss < 0 { :outward } else { :inward },
  }
}
