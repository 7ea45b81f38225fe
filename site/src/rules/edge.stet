// One side of a panel, followed from its top corner to its bottom corner.
import ./cut { Cut, Step, bars_in }
import ./halves { Count, one_mesh }
import ./sideways { made_above }

part promises/edge
part lemmas/edge

// Which way the cuts slant: into the panel, which narrows it, or out of it, which widens it.
pub type Lean = inward | outward

// How many half meshes of width the panel loses when its edge goes this many across.
pub fn Lean.loss(self, across: Int) -> Int {
  if self == :inward { across } else { -across }
}

pub data EdgePlan { cut: Cut, lean: Lean }

pub type Edge {
  pub readonly plan: EdgePlan,
  pub readonly steps: List<Step>,
  // For each row of knots, how many T's are made above it.
  pub readonly sideways_above: List<Int>,
  // For each row of knots, how far the edge has moved in from its top corner, in half meshes.
  pub readonly insets: List<Int>,
}
  claim @sideways_above.size == @steps.size + 1 and @insets.size == @steps.size + 1
  claim every row, total in @sideways_above { total == made_above(@plan.cut, row) }
  claim every row in 0..@steps.size { @sideways_above[row] <= @sideways_above[row + 1] }
  claim if @plan.cut.has_sideways() {
    every step in @steps { step == :bar }
  }
  // Each bar moves the edge by exactly half a mesh and each T by a whole one. Nothing else does.
  claim every row, inset in @insets {
    passed = @sideways_above[if @plan.lean == :outward { min(row + 1, @steps.size) } else { row }]
    inset == @plan.lean.loss(bars_in(@steps[..row]) + one_mesh * passed)
  }

pub fn Edge.new(plan: EdgePlan, depth: Count, starts_on_knot: Bool) -> Edge {
  claim result.plan == plan and result.steps == plan.cut.steps(depth, starts_on_knot)
  claim every row, inset in result.insets { inset == plan.loss_at(row, depth, starts_on_knot) }

  steps = plan.cut.steps(depth, starts_on_knot)
  sideways_above = sideways.running_totals(plan.cut, depth)
  var insets: List<Int> = [0], bars = 0
  for above, step in steps {
    if step == :bar { bars += 1 }
    passed = sideways_above[if plan.lean == :outward { min(above + 2, depth) } else { above + 1 }]
    insets.push(plan.lean.loss(bars + one_mesh * passed))
  }

  Edge { plan, steps, sideways_above, insets }
}

// The half meshes of width that the whole edge takes off. It's negative if the edge adds width.
pub fn Edge.loss(self) -> Int { @insets[@steps.size] }

pub fn Edge.sideways_made(self) -> Int { @sideways_above[@steps.size] }

pub fn Edge.sideways_in(self, row: Int) -> Int {
  if row < @steps.size { @sideways_above[row + 1] - @sideways_above[row] } else { 0 }
}

// How far in the edge would be without this row's T knots.
pub fn Edge.bare_inset(self, row: Int) -> Int { @insets[row] + one_mesh * @sideways_in(row) }
