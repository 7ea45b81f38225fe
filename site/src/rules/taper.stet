// Works out the cuts that bring a panel to a wanted finishing width.
import ./bend
import ./edge { Edge, EdgePlan, Lean }
import ./halves { Count, one_mesh }
import ./panel { Panel, Plan, ends_in_half_mesh }
import ./rate
import ./sideways { made_above, most_made }
import ./steep { is_evenly_spread }
import ./straightness { is_straight }

// The edges that get a new cut. If only one does, the other keeps the cut that it has.
pub type Recut = both | left(keeping: EdgePlan) | right(keeping: EdgePlan)

pub data Taper {
  top: Count,
  depth: Count,
  finish: Count,
  recut: Recut,
  allows_sideways: Bool = false,
}

// The finishing widths that all bars would give, leaning in and leaning out.
pub data Reach { narrowest: Int, widest: Int }

pub type Refusal = too_steep(Reach) | odd_half | too_many_sideways | runs_into_kept_edge

pub fn Taper.solve(self) -> Panel fails Refusal {
  claim if succeeds { @is_met_by(result) }
  claim if fails refusal {
    if refusal == :runs_into_kept_edge {
      @keeps_sideways() and @suggestion() returns even and not even.has_room()
    } else {
      @has_no_even_cut_for(refusal)
    }
  }

  claim if succeeds { @has_an_even_cut() }

  // Unless it keeps an edge with T's, a taper is only refused for its slope or for an odd half.
  claim if not @keeps_sideways() {
    succeeds == (@is_within_reach() or (@allows_sideways and @excess() % 2 == 0))
  }

  claim if @recut is :both and not @allows_sideways {
    succeeds == ((@top - @finish).abs() <= 2 * @depth)
  }

  // A new edge has no T unless that's allowed, and points and bars can't do the job.
  claim if succeeds and @adds_sideways_in(result.plan()) {
    @allows_sideways and not @is_within_reach()
  }

  claim if succeeds and not @is_within_reach() { @is_steeply_met_by(result.plan()) }

  // An edge is only bent if the even cut runs out, and never in a taper that has room to spare.
  claim if succeeds and @is_within_reach() and not @is_evenly_met_by(result.plan()) {
    @recut is not :both
      and not @keeps_sideways()
      and not @suggestion().can_be_cut()
      and @needs_one_edge_to_make_room()
      and any row in 0..=@depth { @is_tight_at(row) }
  }

  plan = @suggestion()
  Panel(plan) catch faults {
    // So the plan's only fault is that its edges meet.
    prove if not @is_within_reach() { plan.most_sideways() <= most_made }

    if @keeps_sideways() { fail Refusal.runs_into_kept_edge }
    prove if not @is_within_reach() { plan.can_be_cut() } by { a_steep_taper_has_room(self, plan) }
    spec row = faults.edges_meet_at else 0
    proof only_a_tight_taper_runs_out(self, plan, row)
    @bend_to_fit()
  }
}

pub spec fn Taper.has_no_even_cut_for(self, refusal: Refusal) -> Bool {
  match refusal {
    :too_steep(reach) => @has_reach(reach) and not @is_within_reach() and not @allows_sideways
    :odd_half => @allows_sideways and @excess() % 2 == 1
    :too_many_sideways =>
      @kept_sideways() > most_made or (@allows_sideways and @excess() / one_mesh > most_made)
    :runs_into_kept_edge => false
  }
}

// Gathers as few of the new edge's bars as will keep it clear of the other edge.
fn Taper.bend_to_fit(self) -> Panel {
  proved require @is_within_reach(), @recut is not :both, not @keeps_sideways()
  claim @is_met_by(result) and not @adds_sideways_in(result.plan())

  bars = (@top - @finish - @kept_loss()).abs()
  for gathered in 0..=bars {
    return Panel(@bent(gathered)) catch _ {
      // The last try always fits, so the panic below is never reached.
      prove gathered < bars
      continue
    }
  }

  panic("there's room once every bar is gathered")
}

fn Taper.bent(self, gathered: Size) -> Plan {
  proved require @is_within_reach(), @recut is not :both, gathered <= @new_loss().abs()
  proved require not @keeps_sideways()
  claim not @adds_sideways_in(result)
  claim @keeps_its_edge_in(result) and result.top == @top and result.depth == @depth
  claim result.counted_width(@depth) == @finish
  claim if gathered == @new_loss().abs() { result.can_be_cut() }

  prove every row in 0..=@depth { @gathered_width(row) >= one_mesh } by {
    there_is_always_room(self, row)
  }

  loss = @top - @finish - @kept_loss()
  (left, right) = match @recut {
    :both => panic("two new edges never meet")
    :left(keeping) => (bend.edge_losing(loss, gathered, @depth, false), keeping)
    :right(keeping) => (keeping, bend.edge_losing(loss, gathered, @depth, ends_in_half_mesh(@top)))
  }

  Plan { top: @top, depth: @depth, left, right }
}

// The even cut for this taper, which may run into an edge that's kept.
pub fn Taper.suggestion(self) -> Plan fails Refusal {
  claim succeeds == @has_an_even_cut()
  claim if fails refusal { @has_no_even_cut_for(refusal) }
  claim if succeeds {
    if @is_within_reach() { @is_evenly_met_by(result) } else { @is_steeply_met_by(result) }
  }

  if @recut is :left(kept) | :right(kept)
      and sideways.running_totals(kept.cut, @depth)[@depth] > most_made {
    fail Refusal.too_many_sideways
  }

  reach = @reach()
  excess = max(reach.narrowest - @finish, @finish - reach.widest)
  if excess <= 0 { return @with_points_and_bars() }
  if not @allows_sideways { fail Refusal.too_steep(reach) }
  if excess % 2 == 1 { fail Refusal.odd_half }
  if excess / one_mesh > most_made { fail Refusal.too_many_sideways }
  @with_sideways(excess / one_mesh)
}

fn Taper.with_points_and_bars(self) -> Plan {
  proved require @is_within_reach()
  claim @is_evenly_met_by(result)

  loss = @top - @finish - @kept_loss()
  (left, right) = match @recut {
    :both => (@left_losing(loss / 2), @right_losing(loss - loss / 2))
    :left(keeping) => (@left_losing(loss), keeping)
    :right(keeping) => (keeping, @right_losing(loss))
  }

  Plan { top: @top, depth: @depth, left, right }
}

fn Taper.with_sideways(self, total: Size) -> Plan {
  proved require 0 < total <= most_made, @excess() == one_mesh * total
  claim @is_steeply_met_by(result)

  lean = if @finish < @reach().narrowest { Lean.inward } else { Lean.outward }
  (left, right) = match @recut {
    :both => (@steep_edge(total - total / 2, lean), @steep_edge(total / 2, lean))
    :left(keeping) => (@steep_edge(total, lean), keeping)
    :right(keeping) => (keeping, @steep_edge(total, lean))
  }

  Plan { top: @top, depth: @depth, left, right }
}

fn Taper.steep_edge(self, total: Size, lean: Lean) -> EdgePlan {
  claim result.lean == lean and made_above(result.cut, @depth) == total
  claim not result.cut.snips.has(:point) and is_evenly_spread(result.cut, @depth)
  claim every on_knot: Bool { result.cut.bars_above(@depth, on_knot) == @depth } by {
    result.cut.only_bars(@depth, on_knot)
  }

  EdgePlan { cut: steep.cut_with(total, @depth), lean }
}

// The half meshes that the new edges take off or add, if they're all bars.
pub spec fn Taper.most_bars(self) -> Int {
  if @recut is :both { 2 * @depth } else { @depth }
}

// The half meshes by which the wanted width is beyond what all bars can do.
pub spec fn Taper.excess(self) -> Int { max(0, @new_loss().abs() - @most_bars()) }

pub spec fn Taper.is_within_reach(self) -> Bool { @excess() == 0 }

pub spec fn Taper.has_reach(self, reach: Reach) -> Bool {
  uncut = @top - @kept_loss_above(@depth)
  reach.narrowest == uncut - @most_bars() and reach.widest == uncut + @most_bars()
}

pub spec fn Taper.has_an_even_cut(self) -> Bool {
  is_whole = @excess() % 2 == 0 and @excess() / one_mesh <= most_made
  @kept_sideways() <= most_made and (@is_within_reach() or (@allows_sideways and is_whole))
}

pub fn Taper.keeps_sideways(self) -> Bool {
  @recut is :left(kept) | :right(kept) and kept.cut.has_sideways()
}

// How many T's the edge that's kept makes.
pub spec fn Taper.kept_sideways(self) -> Int {
  if @recut is :left(kept) | :right(kept) { made_above(kept.cut, @depth) } else { 0 }
}

pub spec fn Taper.adds_sideways_in(self, plan: Plan) -> Bool {
  (@recut is not :right(_) and plan.left.cut.has_sideways())
    or (@recut is not :left(_) and plan.right.cut.has_sideways())
}

// The plan finishes at the wanted width. Each new edge is all bars with its T's spread evenly, and
// two lean the same way and share the T's equally, with the left taking an odd one.
pub spec fn Taper.is_steeply_met_by(self, plan: Plan) -> Bool {
  on_left = made_above(plan.left.cut, @depth)
  on_right = made_above(plan.right.cut, @depth)
  has_its_edges = match @recut {
    :both =>
      @is_steep_edge(plan.left) and @is_steep_edge(plan.right) and 0 <= on_left - on_right <= 1
    :left(keeping) => @is_steep_edge(plan.left) and plan.right == keeping
    :right(keeping) => @is_steep_edge(plan.right) and plan.left == keeping
  }

  has_its_edges
    and plan.top == @top
    and plan.depth == @depth
    and plan.counted_width(@depth) == @finish
}

pub spec fn Taper.is_steep_edge(self, plan: EdgePlan) -> Bool {
  not plan.cut.snips.has(:point)
    and is_evenly_spread(plan.cut, @depth)
    and (plan.lean == :inward) == (@new_loss() > 0)
}

// The plan finishes at the wanted width. Each new edge is straight, and two share the taper
// equally.
pub spec fn Taper.is_evenly_met_by(self, plan: Plan) -> Bool {
  is_left_straight = is_straight(plan.left.cut, @depth, false)
  is_right_straight = is_straight(plan.right.cut, @depth, @top % 2 == 1)
  left_loss = plan.left.loss_above(@depth, false)
  right_loss = plan.right.loss_above(@depth, @top % 2 == 1)
  has_its_edges = match @recut {
    :both => is_left_straight and is_right_straight and (left_loss - right_loss).abs() <= 1
    :left(keeping) => is_left_straight and plan.right == keeping
    :right(keeping) => is_right_straight and plan.left == keeping
  }

  has_its_edges
    and not @adds_sideways_in(plan)
    and plan.top == @top
    and plan.depth == @depth
    and plan.counted_width(@depth) == @finish
}

// What the edge that's kept has taken off the width by this row.
pub spec fn Taper.kept_loss_above(self, row: Int) -> Int {
  match @recut {
    :both => 0
    :left(keeping) => keeping.loss_above(row, @top % 2 == 1)
    :right(keeping) => keeping.loss_above(row, false)
  }
}

// What's left for the new cuts to take off.
pub spec fn Taper.new_loss(self) -> Int { @top - @finish - @kept_loss_above(@depth) }

// One edge leans in so far that the panel would run out if the other didn't lean away from it.
pub spec fn Taper.needs_one_edge_to_make_room(self) -> Bool {
  @top - max(@kept_loss_above(@depth), @new_loss()) < one_mesh
}

// Even if the new edge were a ruled line, this row would be less than two meshes wide.
pub spec fn Taper.is_tight_at(self, row: Int) -> Bool {
  (@top - @kept_loss_above(row)) * @depth - @new_loss() * row < 2 * one_mesh * @depth
}

pub spec fn Taper.keeps_its_edge_in(self, plan: Plan) -> Bool {
  match @recut {
    :both => true
    :left(keeping) => plan.right == keeping
    :right(keeping) => plan.left == keeping
  }
}

pub spec fn Taper.is_met_by(self, panel: Panel) -> Bool {
  @keeps_its_edge_in(panel.plan())
    and panel.top == @top
    and panel.depth == @depth
    and panel.finish() == @finish
}

pub fn Taper.reach(self) -> Reach {
  claim @has_reach(result)

  uncut = @top - @kept_loss()
  most_bars = if @recut is :both { 2 * @depth } else { @depth }
  Reach { narrowest: uncut - most_bars, widest: uncut + most_bars }
}

// The least depth in which both edges together can make this taper.
pub fn Taper.least_depth(self) -> Int {
  claim 2 * (result - 1) < (@top - @finish).abs() <= 2 * result

  (@top - @finish).abs().ceil_div(2)
}

// A taper is only called too steep if no panel of points and bars, however cut, has that taper.
pub proof fn every_panel_is_within_reach(taper: Taper, panel: Panel) {
  require taper.is_met_by(panel), not taper.adds_sideways_in(panel.plan())
  claim taper.is_within_reach()
}

// If any panel of points and bars has the wanted taper, it isn't refused.
pub proof fn every_possible_taper_is_solved(taper: Taper, panel: Panel) {
  require taper.is_met_by(panel)
  require not panel.left.plan.cut.has_sideways(), not panel.right.plan.cut.has_sideways()
  claim not (taper.solve() fails)

  // Only a taper that's out of reach is refused, and no panel has one of those.
  every_panel_is_within_reach(taper, panel)
}

// A steep edge outruns any edge of points and bars, so the panel is narrowest at its top or bottom.
proof fn a_steep_taper_has_room(taper: Taper, plan: Plan) {
  require not taper.keeps_sideways(), taper.has_an_even_cut(), not taper.is_within_reach()
  require taper.is_steeply_met_by(plan)
  claim plan.can_be_cut()

  steep_edges_share_the_excess(taper, plan)
  prove every row in 0..=plan.depth { plan.bare_width(row) >= one_mesh } by {
    plan.left.goes_one_way(row, plan.depth, false)
    plan.right.goes_one_way(row, plan.depth, plan.top % 2 == 1)
  }
}

proof fn steep_edges_share_the_excess(taper: Taper, plan: Plan) {
  require taper.is_steeply_met_by(plan), taper.has_an_even_cut(), not taper.is_within_reach()
  claim plan.most_sideways() <= most_made

  plan.left.goes_one_way(0, plan.depth, false)
  plan.right.goes_one_way(0, plan.depth, plan.top % 2 == 1)
}

proof fn only_a_tight_taper_runs_out(taper: Taper, plan: Plan, row: Int) {
  require not taper.keeps_sideways()
  require taper.is_evenly_met_by(plan), 0 <= row <= plan.depth, plan.bare_width(row) < one_mesh
  claim taper.recut is not :both and taper.needs_one_edge_to_make_room() and taper.is_tight_at(row)

  // An edge only ever leans one way, so it's furthest in at one of its corners.
  plan.left.cut.bars_add_up(row, plan.depth, false)
  plan.right.cut.bars_add_up(row, plan.depth, plan.top % 2 == 1)
  prove taper.recut is not :both

  // The new edge is less than a mesh inside the ruled line.
  spec room = taper.top - taper.kept_loss_above(row)
  spec new_inset = room - plan.counted_width(row)
  prove new_inset * taper.depth - taper.new_loss() * row < one_mesh * taper.depth

  prove room * taper.depth <= (new_inset + one_mesh) * taper.depth
}

// A row's width once every bar of the new edge is gathered.
spec fn Taper.gathered_width(self, row: Int) -> Int {
  starts_on_knot = @recut is :right(_) and @top % 2 == 1
  @top - @kept_loss_above(row) - bend.gathered_loss(row, @new_loss(), @depth, starts_on_knot)
}

// The kept edge can't outrun a run of bars, except beside a half point at a corner. There the panel
// has half a mesh to spare, or else the kept edge has a half point too.
proof fn there_is_always_room(taper: Taper, row: Int) {
  require taper.is_within_reach(), taper.recut is not :both, 0 <= row <= taper.depth
  require not taper.keeps_sideways()
  claim taper.gathered_width(row) >= one_mesh

  if taper.recut is :left(kept) | :right(kept) {
    spec on_knot = taper.recut is :left(_) and taper.top % 2 == 1
    if row < taper.depth { kept.cut.bars_add_up(row, taper.depth - 1, on_knot) }
    bend.an_odd_half_point_is_last(kept.cut, taper.depth, on_knot)
  }
}

fn Taper.kept_loss(self) -> Int {
  match @recut {
    :both => 0
    :left(keeping) => Edge(keeping, @depth, ends_in_half_mesh(@top)).loss()
    :right(keeping) => Edge(keeping, @depth, false).loss()
  }
}

fn Taper.left_losing(self, loss: Int) -> EdgePlan {
  proved require loss.abs() <= @depth

  edge_losing(loss, @depth, false)
}

fn Taper.right_losing(self, loss: Int) -> EdgePlan {
  proved require loss.abs() <= @depth

  edge_losing(loss, @depth, ends_in_half_mesh(@top))
}

fn edge_losing(loss: Int, depth: Count, starts_on_knot: Bool) -> EdgePlan {
  proved require loss.abs() <= depth

  EdgePlan {
    cut: rate.cut_with(loss.abs(), depth, starts_on_knot),
    lean: if loss < 0 { :outward } else { :inward },
  }
}
