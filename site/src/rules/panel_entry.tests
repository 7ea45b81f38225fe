import ./samples { SmallCount, SmallPlan }

// No two of its fields are alike, so a mix-up between any of them shows.
const wing = PanelEntry {
  id: 1,
  name: "Wing",
  top: "6½",
  depth: "12",
  left: EdgeEntry { cut: "1P1B" },
  right: EdgeEntry { cut: "AB", lean: :outward },
}

fn finish_of(entry: PanelEntry) -> Int? {
  :ready(panel) = entry.outcome() else return none
  panel.finish()
}

test "a panel is worked out from each of its fields" {
  expect finish_of(wing) == 29
  expect finish_of(changed(wing, :top("7"))) == 30
  expect finish_of(changed(wing, :depth("3"))) == 17
  expect finish_of(changed(wing, :cut(:left, "AP"))) == 37
  expect finish_of(changed(wing, :lean(:left, :outward))) == 45
  expect changed(wing, :lean(:right, :inward)).outcome()
    is :refused(Faults { edges_meet_at: some(9), .. })
}

test "a slip in any field leaves no panel, but a taper only needs the cut that it keeps" {
  slips: List<PanelChange> = [:top("x"), :depth("x"), :cut(:left, "x"), :cut(:right, "x")]
  entries = slips.map(slip => changed(wing, slip))
  expect entries.all(entry => entry.outcome() is :unreadable)
  expect entries.map(entry => Edges.all.filter(edges => entry.taper("9", edges, false) is not none))
    == [[], [], [:both, :left], [:both, :right]]
}

// Does what the taper finder does, and gives none if the taper is refused.
fn finish_after_taper(
  entry: PanelEntry,
  wanted: Int,
  edges: Edges,
  allows_sideways: Bool = false,
) -> Int? {
  asked =
    entry.taper(halves.show(wanted), edges, allows_sideways) else panic("a field can't be read")
  suggested = asked.solve().panel catch _ { return none }
  finish =
    finish_of(changed(entry, use_cuts_of(suggested, edges))) else panic("the cuts made no panel")
  finish
}

fn sized(top: Int, depth: Int) -> PanelEntry {
  PanelEntry { ..wing, top: halves.show(top), depth: halves.show(depth) }
}

test "every small taper that bars can reach finishes as wanted, once its cuts are used" {
  top = each(2, 3, 40, 41)
  for depth in 2..=24 {
    for wanted in 2..=top + 2 * depth + 1 {
      expected = if (top - wanted).abs() <= 2 * depth { some(wanted) } else { none }
      expect finish_after_taper(sized(top, depth), wanted, :both) == expected
    }
  }
}

test "a taper of the largest panels finishes as wanted, once its cuts are used" {
  wanted = each(2, 3, 777, 1998, 2000)
  expect finish_after_taper(sized(each(1999, 2000), each(1999, 2000)), wanted, :both) == wanted
}

test "the steepest tapers, and the deepest that has a T, finish as wanted once their cuts are used" {
  expect finish_after_taper(sized(2000, 2), 2, :both, allows_sideways: true) == 2
  expect finish_after_taper(sized(2, 3), 2000, :both, allows_sideways: true) == 2000

  // The right edge gains 1000 meshes, so these repeats have 2000 bars and their T's besides.
  wanted = each(1998, 2)
  expect finish_after_taper(sized(2000, 2000), wanted, :left, allows_sideways: true) == wanted
}

// The top is too wide for either cut to run into the other, unless so many T's would take a count
// past what can be typed.
test "a taper on one edge finishes as wanted once its cut is used, whatever the other's cut" (
  plan: SmallPlan,
  bars: SmallCount,
  lean: Lean,
) {
  edges_lose = [plan.left, plan.right].map(side => edge.Edge(side.plan(), plan.depth, false).loss())
  room = 100 + edges_lose.sum(loss => loss.abs())
  if room > 1000 { return }
  var entry = sized(room + plan.top, plan.depth)
  entry.apply(:edges(EdgeEntry.of(plan.left.plan()), EdgeEntry.of(plan.right.plan())))
  for (side, edges) in [(Side.left, Edges.left), (Side.right, Edges.right)] {
    uncut = finish_of(changed(entry, :cut(side, "AP"))) else panic("there's no panel")
    wanted = uncut - lean.loss(bars)
    expected = if bars <= plan.depth { some(wanted) } else { none }
    expect finish_after_taper(entry, wanted, edges) == expected
  }
}

expect EdgeEntry { cut: "  (1n2b,  1N1B)*20 " }.as_typed() == "(1n2b,  1N1B)*20"
