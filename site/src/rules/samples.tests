// Panels for other files' tests. Sizes are in meshes, and cuts are in notation.
import ../test_helpers/any_cut { AnyCut }
import ./cut { Cut, Snip }
import ./edge { EdgePlan, Lean }
import ./halves
import ./notation
import ./panel { Panel, Plan }

pub fn plan_of(
  top: Str,
  depth: Str,
  left: Str,
  right: Str,
  left_lean: Lean = :inward,
  right_lean: Lean = :inward,
) -> Plan {
  Plan {
    top: halves.parse(top),
    depth: halves.parse(depth),
    left: EdgePlan { cut: notation.parse(left), lean: left_lean },
    right: EdgePlan { cut: notation.parse(right), lean: right_lean },
  }
}

pub type SmallCount = Int where 2 <= it <= 40

pub data AnyEdge { cut: AnyCut, lean: Lean }

pub fn AnyEdge.plan(self) -> EdgePlan {
  EdgePlan { cut: notation.parse(@cut.letters()), lean: @lean }
}

// A plan that's small enough to check a knot at a time.
pub data SmallPlan { top: SmallCount, depth: SmallCount, left: AnyEdge, right: AnyEdge }

pub fn SmallPlan.plan(self) -> Plan {
  Plan { top: @top, depth: @depth, left: @left.plan(), right: @right.plan() }
}

pub fn panel_of(plan: Plan) -> Panel? {
  Panel(plan) catch _ { return none }
}

// Every cut of up to this many points and bars, leaning each way.
pub fn short_edges(most_snips: Size) -> List<EdgePlan> {
  var edges = List<EdgePlan>()
  for size in 1..=most_snips {
    for bits in 0..(1 << size) {
      snips = List.filled_by(size, at => Snip.all[(bits >> at) & 1])
      for lean in Lean.all { edges.push(EdgePlan { cut: Cut { snips }, lean }) }
    }
  }

  edges
}

// The same for T's and bars, with at least one of each.
pub fn short_steep_edges(most_snips: Size) -> List<EdgePlan> {
  mixed =
    short_edges(most_snips).filter(edge => edge.cut.snips.has(:point) and edge.cut.snips.has(:bar))
  mixed.map(edge => {
    steep = AnyCut { are_bars: edge.cut.snips.map(snip => snip == :bar), is_steep: true }
    AnyEdge { cut: steep, lean: edge.lean }.plan()
  })
}
