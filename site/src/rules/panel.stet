// A panel of netting. Its rows of knots are numbered from 0 at the top, half a mesh apart.
import ./edge { Edge, EdgePlan }
import ./halves { Count, one_mesh }

// `outward` is the way that leads out of the panel, where 1 is to the right.
pub table Side | label: Str | outward: Int {
  left         | "Left"     | -1
  right        | "Right"    | 1
}

pub data Plan { top: Count, depth: Count, left: EdgePlan, right: EdgePlan }

// The top row is counted from the left, so an odd half mesh is at its right end.
pub fn ends_in_half_mesh(top: Count) -> Bool { top % 2 == 1 }

// The width of a row as a foreman works it out, by counting the bars above it on each side.
pub spec fn Plan.counted_width(self, row: Int) -> Int {
  @top - @left.loss_above(row, false) - @right.loss_above(row, @top % 2 == 1)
}

// Every row has at least a mesh between the two edges.
pub spec fn Plan.can_be_cut(self) -> Bool {
  every row in 0..=@depth { @counted_width(row) >= one_mesh }
}

// This row is the first that has less than a mesh between the two edges.
pub spec fn Plan.runs_out_at(self, row: Int) -> Bool {
  0 < row <= @depth
    and @counted_width(row) < one_mesh
    and every above in 0..row { @counted_width(above) >= one_mesh }
}

pub data EdgesMeet { row: Int }

// The depth to offer for cuts whose edges meet at this row, if that leaves a panel at all.
pub fn depth_to_stop_at(row: Int) -> Count? { Count.of(row - 1) }

// The same cuts make a panel of the depth that's offered, or any less, and of no other.
pub proof fn offered_depth_is_the_deepest(plan: Plan, row: Int, depth: Count) {
  require plan.runs_out_at(row)
  claim Plan { ..plan, depth }.can_be_cut()
    == (depth_to_stop_at(row) is some(offered) and depth <= offered)
}

pub type Panel {
  pub readonly top: Count,
  pub readonly depth: Count,
  pub readonly left: Edge,
  pub readonly right: Edge,
}
  // Both edges follow their cuts all the way down, and they never meet or cross.
  claim @left.steps == @left.plan.cut.steps(@depth, false)
  claim @right.steps == @right.plan.cut.steps(@depth, ends_in_half_mesh(@top))
  claim @left.steps.size == @depth and @right.steps.size == @depth
  claim every row in 0..=@depth { @top - @left.insets[row] - @right.insets[row] >= one_mesh }

pub fn Panel.new(plan: Plan) -> Panel fails EdgesMeet {
  claim succeeds == plan.can_be_cut()
  claim if fails meeting { plan.runs_out_at(meeting.row) }
  claim if succeeds { result.is_cut_to(plan) }

  left = Edge(plan.left, plan.depth, false)
  right = Edge(plan.right, plan.depth, ends_in_half_mesh(plan.top))
  for row in 0..=plan.depth {
    width = plan.top - left.insets[row] - right.insets[row]
    prove width == plan.counted_width(row)
    if width < one_mesh { fail EdgesMeet { row } }
  }

  Panel { top: plan.top, depth: plan.depth, left, right }
}

pub spec fn Panel.is_cut_to(self, plan: Plan) -> Bool {
  (@top, @depth, @left.plan, @right.plan) == (plan.top, plan.depth, plan.left, plan.right)
    and @plan() == plan
    and @finish() == plan.counted_width(plan.depth)
    and every row in 0..=plan.depth { @width_at(row) == plan.counted_width(row) }
}

pub fn Panel.plan(self) -> Plan {
  Plan { top: @top, depth: @depth, left: @left.plan, right: @right.plan }
}

pub fn Panel.edge(self, side: Side) -> read Edge {
  if side == :left { @left } else { @right }
}

// Where each edge crosses a row, in half meshes from the top left corner.
pub fn Panel.left_at(self, row: Int) -> Int { @left.insets[row] }
pub fn Panel.right_at(self, row: Int) -> Int { @top - @right.insets[row] }

pub fn Panel.width_at(self, row: Int) -> Int { @right_at(row) - @left_at(row) }

pub fn Panel.finish(self) -> Int { @width_at(@depth) }

pub proof fn every_panel_is_cut_to_its_plan(panel: Panel) {
  claim panel.is_cut_to(panel.plan()) and panel.plan().can_be_cut()
}
