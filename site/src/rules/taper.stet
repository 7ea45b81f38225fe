// Works out the cuts that bring a panel to a wanted finishing width.
import ./bend
import ./edge { Edge, EdgePlan, Lean }
import ./halves { Count, one_mesh }
import ./panel { Panel, Plan, ends_in_half_mesh }
import ./rate { is_straight }
import ./sideways { made_above, most_made }
import ./steep { is_evenly_spread }

part promises/taper
part lemmas/taper

// The edge that keeps the cut that it has. Any other edge gets a new one.
pub type Kept = neither | left(EdgePlan) | right(EdgePlan)

pub data Taper {
  top: Count,
  depth: Count,
  finish: Count,
  kept: Kept,
  allows_sideways: Bool = false,
}

// The finishing widths that all bars would give, leaning in and leaning out.
pub data Reach { narrowest: Int, widest: Int }

pub type Refusal = too_steep(Reach) | odd_half | too_many_sideways | runs_into_kept_edge

// What the page suggests. That's the even plan, unless its new edge had to be bent to keep clear
// of the kept one.
pub data Suggestion { panel: Panel, is_bent: Bool }

pub fn Taper.solve(self) -> Suggestion fails Refusal {
  claim if succeeds { @is_met_by(result.panel) }
  claim if succeeds {
    @even_plan() returns even and result.is_bent == (result.panel.plan() != even)
  }

  claim if fails refusal {
    if refusal == :runs_into_kept_edge {
      @keeps_sideways() and @even_plan() returns even and not even.has_room()
    } else {
      @has_no_even_cut_for(refusal)
    }
  }

  claim if succeeds { @has_an_even_cut() }

  // Unless it keeps an edge with T's, a taper is only refused for its slope or for an odd half.
  claim if not @keeps_sideways() {
    succeeds == (@is_within_reach() or (@allows_sideways and @excess() % 2 == 0))
  }

  claim if @kept is :neither and not @allows_sideways {
    succeeds == ((@top - @finish).abs() <= 2 * @depth)
  }

  // A new edge has no T unless that's allowed, and points and bars can't do the job.
  claim if succeeds and @adds_sideways_in(result.panel.plan()) {
    @allows_sideways and not @is_within_reach()
  }

  claim if succeeds and not @is_within_reach() { @is_steeply_met_by(result.panel.plan()) }

  // An edge is only bent if the even cut runs out, and never in a taper that has room to spare.
  claim if succeeds and @is_within_reach() and not @is_evenly_met_by(result.panel.plan()) {
    @keeps_an_edge()
      and not @keeps_sideways()
      and not @even_plan().can_be_cut()
      and @needs_one_edge_to_make_room()
      and any row in 0..=@depth { @is_tight_at(row) }
  }

  plan = @even_plan()
  panel = Panel(plan) catch faults {
    // So the plan's only fault is that its edges meet.
    prove if not @is_within_reach() { plan.most_sideways() <= most_made }

    if @keeps_sideways() { fail Refusal.runs_into_kept_edge }
    prove if not @is_within_reach() { plan.can_be_cut() } by { a_steep_taper_has_room(self, plan) }
    spec row = faults.edges_meet_at else 0
    proof only_a_tight_taper_runs_out(self, plan, row)
    return Suggestion { panel: @bend_to_fit(), is_bent: true }
  }

  Suggestion { panel, is_bent: false }
}

pub fn Taper.keeps_an_edge(self) -> Bool { @kept is not :neither }

pub fn Taper.keeps_sideways(self) -> Bool {
  @kept is :left(keeping) | :right(keeping) and keeping.cut.has_sideways()
}

// The plan whose new edges are cut evenly. One of those may run into an edge that's kept.
fn Taper.even_plan(self) -> Plan fails Refusal {
  claim succeeds == @has_an_even_cut()
  claim if fails refusal { @has_no_even_cut_for(refusal) }
  claim if succeeds {
    if @is_within_reach() { @is_evenly_met_by(result) } else { @is_steeply_met_by(result) }
  }

  if @kept is :left(keeping) | :right(keeping)
      and sideways.running_totals(keeping.cut, @depth)[@depth] > most_made {
    fail Refusal.too_many_sideways
  }

  reach = @reach()
  excess = max(reach.narrowest - @finish, @finish - reach.widest)
  if excess <= 0 { return @with_points_and_bars() }
  if not @allows_sideways { fail Refusal.too_steep(reach) }
  if excess % 2 == 1 { fail Refusal.odd_half }
  if excess / one_mesh > most_made { fail Refusal.too_many_sideways }
  @with_sideways(excess / one_mesh)
}

pub fn Taper.reach(self) -> Reach {
  claim @has_reach(result)

  uncut = @top - @kept_loss()
  most_bars = if @kept is :neither { 2 * @depth } else { @depth }
  Reach { narrowest: uncut - most_bars, widest: uncut + most_bars }
}

fn Taper.kept_loss(self) -> Int {
  match @kept {
    :neither => 0
    :left(keeping) => Edge(keeping, @depth, false).loss()
    :right(keeping) => Edge(keeping, @depth, ends_in_half_mesh(@top)).loss()
  }
}

fn Taper.with_points_and_bars(self) -> Plan {
  proved require @is_within_reach()
  claim @is_evenly_met_by(result)

  loss = @top - @finish - @kept_loss()
  (left, right) = match @kept {
    :neither => (@left_losing(loss / 2), @right_losing(loss - loss / 2))
    :left(keeping) => (keeping, @right_losing(loss))
    :right(keeping) => (@left_losing(loss), keeping)
  }

  Plan { top: @top, depth: @depth, left, right }
}

fn Taper.left_losing(self, loss: Int) -> EdgePlan {
  proved require loss.abs() <= @depth

  edge_losing(loss, @depth, false)
}

fn Taper.right_losing(self, loss: Int) -> EdgePlan {
  proved require loss.abs() <= @depth

  edge_losing(loss, @depth, ends_in_half_mesh(@top))
}

fn edge_losing(loss: Int, depth: Count, starts_on_knot: Bool) -> EdgePlan {
  proved require loss.abs() <= depth

  EdgePlan {
    cut: rate.cut_with(loss.abs(), depth, starts_on_knot),
    lean: if loss < 0 { :outward } else { :inward },
  }
}

fn Taper.with_sideways(self, total: Size) -> Plan {
  proved require 0 < total <= most_made, @excess() == one_mesh * total
  claim @is_steeply_met_by(result)

  lean = if @finish < @reach().narrowest { Lean.inward } else { Lean.outward }
  (left, right) = match @kept {
    :neither => (@steep_edge(total - total / 2, lean), @steep_edge(total / 2, lean))
    :left(keeping) => (keeping, @steep_edge(total, lean))
    :right(keeping) => (@steep_edge(total, lean), keeping)
  }

  Plan { top: @top, depth: @depth, left, right }
}

fn Taper.steep_edge(self, total: Size, lean: Lean) -> EdgePlan {
  claim result.lean == lean and made_above(result.cut, @depth) == total
  claim not result.cut.snips.has(:point) and is_evenly_spread(result.cut, @depth)
  claim every on_knot: Bool { result.cut.bars_above(@depth, on_knot) == @depth } by {
    result.cut.only_bars(@depth, on_knot)
  }

  EdgePlan { cut: steep.cut_with(total, @depth), lean }
}

// Gathers as few of the new edge's bars as will keep it clear of the other edge.
fn Taper.bend_to_fit(self) -> Panel {
  proved require @is_within_reach(), @keeps_an_edge(), not @keeps_sideways()
  claim @is_met_by(result) and not @adds_sideways_in(result.plan())

  bars = (@top - @finish - @kept_loss()).abs()
  for gathered in 0..=bars {
    return Panel(@bent(gathered)) catch _ {
      // The last try always fits, so the panic below is never reached.
      prove gathered < bars
      continue
    }
  }

  panic("there's room once every bar is gathered")
}

fn Taper.bent(self, gathered: Size) -> Plan {
  proved require @is_within_reach(), @keeps_an_edge(), gathered <= @new_loss().abs()
  proved require not @keeps_sideways()
  claim not @adds_sideways_in(result)
  claim @keeps_its_edge_in(result) and result.top == @top and result.depth == @depth
  claim result.counted_width(@depth) == @finish
  claim if gathered == @new_loss().abs() { result.can_be_cut() }

  prove every row in 0..=@depth { @gathered_width(row) >= one_mesh } by {
    there_is_always_room(self, row)
  }

  loss = @top - @finish - @kept_loss()
  (left, right) = match @kept {
    :neither => panic("two new edges never meet")
    :left(keeping) => (keeping, bend.edge_losing(loss, gathered, @depth, ends_in_half_mesh(@top)))
    :right(keeping) => (bend.edge_losing(loss, gathered, @depth, false), keeping)
  }

  Plan { top: @top, depth: @depth, left, right }
}

// The least depth in which both edges together can make this taper.
pub fn Taper.least_depth(self) -> Int {
  claim 2 * (result - 1) < (@top - @finish).abs() <= 2 * result

  (@top - @finish).abs().ceil_div(2)
}
