// Works out the cuts that bring a panel to a wanted finishing width.
import ./edge { Edge, EdgePlan }
import ./halves { Count }
import ./panel { EdgesMeet, Panel, Plan, ends_in_half_mesh }
import ./rate

// The edges that get a new cut. If only one does, the other keeps the cut that it has.
pub type Recut = both | left(keeping: EdgePlan) | right(keeping: EdgePlan)

pub data Taper { top: Count, depth: Count, finish: Count, recut: Recut }

// The finishing widths that all bars would give, leaning in and leaning out.
pub data Reach { narrowest: Int, widest: Int }

pub type Refusal = too_steep(Reach) | pinched(row: Int)

pub fn Taper.solve(self) -> Panel fails Refusal {
  claim if succeeds { @is_met_by(result) }
  claim if @recut is :both { succeeds == ((@top - @finish).abs() <= 2 * @depth) }
  claim (fails :too_steep(_)) == not (@reach().narrowest <= @finish <= @reach().widest)

  reach = @reach()
  if not (reach.narrowest <= @finish <= reach.widest) { fail Refusal.too_steep(reach) }

  loss = @top - @finish - @kept_loss()
  (left, right) = match @recut {
    :both => (@left_losing(loss / 2), @right_losing(loss - loss / 2))
    :left(keeping) => (@left_losing(loss), keeping)
    :right(keeping) => (keeping, @right_losing(loss))
  }

  Panel(Plan { top: @top, depth: @depth, left, right }) catch meeting {
    fail Refusal.pinched(meeting.row)
  }
}

pub spec fn Taper.is_met_by(self, panel: Panel) -> Bool {
  keeps_edge = match @recut {
    :both => true
    :left(keeping) => panel.right.plan == keeping
    :right(keeping) => panel.left.plan == keeping
  }

  keeps_edge and panel.top == @top and panel.depth == @depth and panel.finish() == @finish
}

pub fn Taper.reach(self) -> Reach {
  uncut = @top - @kept_loss()
  most_bars = if @recut is :both { 2 * @depth } else { @depth }
  Reach { narrowest: uncut - most_bars, widest: uncut + most_bars }
}

// The least depth in which both edges together can make this taper.
pub fn Taper.least_depth(self) -> Int {
  claim 2 * (result - 1) < (@top - @finish).abs() <= 2 * result

  (@top - @finish).abs().ceil_div(2)
}

// A taper is only called too steep if no panel of points and bars, however cut, has that taper.
pub proof fn every_panel_is_within_reach(taper: Taper, panel: Panel) {
  require taper.is_met_by(panel)
  claim taper.reach().narrowest <= taper.finish <= taper.reach().widest
}

fn Taper.kept_loss(self) -> Int {
  match @recut {
    :both => 0
    :left(keeping) => Edge(keeping, @depth, ends_in_half_mesh(@top)).loss()
    :right(keeping) => Edge(keeping, @depth, false).loss()
  }
}

fn Taper.left_losing(self, loss: Int) -> EdgePlan { edge_losing(loss, @depth, false) }

fn Taper.right_losing(self, loss: Int) -> EdgePlan {
  edge_losing(loss, @depth, ends_in_half_mesh(@top))
}

fn edge_losing(loss: Int, depth: Count, starts_on_knot: Bool) -> EdgePlan {
  EdgePlan {
    cut: rate.cut_with(loss.abs(), depth, starts_on_knot),
    lean: if loss < 0 { :outward } else { :inward },
  }
}
