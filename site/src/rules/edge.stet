// One side of a panel, followed from its top corner to its bottom corner.
import ./cut { Cut, Step, bars_in }
import ./halves { Count }

// Which way the bars slant: into the panel, which narrows it, or out of it, which widens it.
pub type Lean = inward | outward

// How many half meshes of width the panel loses to this many bars.
pub fn Lean.loss(self, bars: Int) -> Int {
  if self == :inward { bars } else { -bars }
}

pub data EdgePlan { cut: Cut, lean: Lean }

// The half meshes of width that the written cut takes off above a row, or adds if it's negative.
pub spec fn EdgePlan.loss_above(self, row: Int, starts_on_knot: Bool) -> Int {
  bars = @cut.bars_above(row, starts_on_knot)
  if @lean == :outward { -bars } else { bars }
}

pub type Edge {
  pub readonly plan: EdgePlan,
  pub readonly steps: List<Step>,
  // For each row of knots, how far the edge has moved in from its top corner, in half meshes.
  pub readonly insets: List<Int>,
}
  // Each bar moves the edge by exactly half a mesh, and nothing else moves it.
  claim @insets.size == @steps.size + 1
  claim every row, inset in @insets { inset == @plan.lean.loss(bars_in(@steps[..row])) }

pub fn Edge.new(plan: EdgePlan, depth: Count, starts_on_knot: Bool) -> Edge {
  claim result.plan == plan and result.steps == plan.cut.steps(depth, starts_on_knot)

  steps = plan.cut.steps(depth, starts_on_knot)
  var insets: List<Int> = [0], bars = 0
  for step in steps {
    if step == :bar { bars += 1 }
    insets.push(plan.lean.loss(bars))
  }

  Edge { plan, steps, insets }
}

// The half meshes of width that the whole edge takes off. It's negative if the edge adds width.
pub fn Edge.loss(self) -> Int { @insets[@steps.size] }
