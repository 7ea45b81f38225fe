// A panel of netting. Its rows of knots are numbered from 0 at the top, half a mesh apart.
import ./edge { Edge, EdgePlan }
import ./halves { Count, one_mesh }
import ./sideways { made_above, most_made }

part promises/panel
part lemmas/panel

// `outward` is the way that leads out of the panel, where 1 is to the right.
pub table Side | label: Str | outward: Int {
  left         | "Left"     | -1
  right        | "Right"    | 1
}

pub data Plan { top: Count, depth: Count, left: EdgePlan, right: EdgePlan }

// The top row is counted from the left, so an odd half mesh is at its right end.
pub fn ends_in_half_mesh(top: Count) -> Bool { top % 2 == 1 }

// Why a plan can't be cut. It has at least one of these faults.
pub data Faults { edges_meet_at: Int?, has_too_many_sideways: Bool }

// The depth to offer for a plan that can't be cut, if any depth leaves a panel at all.
pub fn Plan.depth_to_stop_at(self) -> Count? {
  // The same cuts make a panel of the depth that's offered, or any less, and of no other.
  claim if not @can_be_cut() {
    every depth: Count {
      Plan { ..self, depth }.can_be_cut() == (result is some(offered) and depth <= offered)
    }
  }

  var fits = one_mesh - 1, too_deep: Int = @depth
  while too_deep - fits > 1 {
    invariant fits < one_mesh or Plan { ..self, depth: fits }.can_be_cut()
    invariant too_deep == @depth or not Plan { ..self, depth: too_deep }.can_be_cut()

    depth = (fits + too_deep) / 2
    if Plan { ..self, depth }.makes_a_panel() { fits = depth } else { too_deep = depth }
  }

  prove every one: Count {
    every other: Count {
      if one <= other and Plan { ..self, depth: other }.can_be_cut() {
        Plan { ..self, depth: one }.can_be_cut()
      }
    }
  } by {
    shallower_can_be_cut(Plan { ..self, depth: other }, one)
  }

  Count.of(fits)
}

fn Plan.makes_a_panel(self) -> Bool {
  claim result == @can_be_cut()

  _ = Panel(self) catch _ { return false }
  true
}

pub type Panel {
  pub readonly top: Count,
  pub readonly depth: Count,
  pub readonly left: Edge,
  pub readonly right: Edge,
}
  // Both edges follow their cuts all the way down, and they never meet or cross.
  claim @left.steps == @left.plan.cut.steps(@depth, false)
  claim @right.steps == @right.plan.cut.steps(@depth, ends_in_half_mesh(@top))
  claim @left.steps.size == @depth and @right.steps.size == @depth
  claim every row in 0..=@depth {
    @top - @left.bare_inset(row) - @right.bare_inset(row) >= one_mesh
  }

  claim @left.sideways_made() <= most_made and @right.sideways_made() <= most_made

pub fn Panel.new(plan: Plan) -> Panel fails Faults {
  claim succeeds == plan.can_be_cut()
  claim if fails faults { faults.are_of(plan) }
  claim if succeeds { result.is_cut_to(plan) }

  left = Edge(plan.left, plan.depth, false)
  right = Edge(plan.right, plan.depth, ends_in_half_mesh(plan.top))
  has_too_many_sideways = max(left.sideways_made(), right.sideways_made()) > most_made
  for row in 0..=plan.depth {
    width = plan.top - left.bare_inset(row) - right.bare_inset(row)
    prove width == plan.bare_width(row)
    if width < one_mesh { fail Faults { edges_meet_at: row, has_too_many_sideways } }
  }

  if has_too_many_sideways { fail Faults { edges_meet_at: none, has_too_many_sideways } }
  Panel { top: plan.top, depth: plan.depth, left, right }
}

pub fn Panel.plan(self) -> Plan {
  Plan { top: @top, depth: @depth, left: @left.plan, right: @right.plan }
}

pub fn Panel.edge(self, side: Side) -> read Edge {
  if side == :left { @left } else { @right }
}

// Where each edge crosses a row, in half meshes from the top left corner.
pub fn Panel.left_at(self, row: Int) -> Int { @left.insets[row] }
pub fn Panel.right_at(self, row: Int) -> Int { @top - @right.insets[row] }

pub fn Panel.width_at(self, row: Int) -> Int { @right_at(row) - @left_at(row) }

pub fn Panel.finish(self) -> Int { @width_at(@depth) }
