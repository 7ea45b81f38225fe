import ./panel { Plan }
import ./samples { SmallPlan, panel_of, plan_of, short_edges, short_steep_edges }

// Each snip and the legs that it cuts, as a cutter would read them off, until the depth runs out.
fn read_off(written: [Snip], depth: Int, starts_on_knot: Bool) -> List<(Snip, Int)> {
  var made = List<(Snip, Int)>(), next = 0, rows_left = depth
  if starts_on_knot and written.has(:point) {
    made.push((:point, 1))
    (next, rows_left) = (Int(written[0] == :point), depth - 1)
  }

  while rows_left > 0 {
    if next == written.size { next = 0 }
    match written[next] {
      :point => made.push((:point, min(2, rows_left)))
      :bar => made.push((:bar, 1))
      :sideways => made.push((:sideways, 2))
    }

    if written[next] != :sideways { rows_left -= made[made.size - 1].1 }
    next += 1
  }

  // The T's that open an edge wait until after its first bar.
  if written[0] == :sideways and made.find((:bar, 1)) is some(first_bar) { made.swap(0, first_bar) }
  made
}

fn expect_cut_as_written(plan: Plan) {
  panel = panel_of(plan) else return
  expect knife_cuts(panel, :left).map(made => (made.snip, made.legs))
    == read_off(plan.left.cut.snips, plan.depth, false)
  expect knife_cuts(panel, :right).map(made => (made.snip, made.legs))
    == read_off(plan.right.cut.snips, plan.depth, plan.top % 2 == 1)
}

test "the knife makes the cuts that were written, over and over" (small: SmallPlan) {
  expect_cut_as_written(small.plan())
}

test "the knife follows every short cut, on either edge, and from a knot too" {
  for edge in short_edges(5) + short_steep_edges(5) {
    for top in [39, 40, 359, 360] {
      for depth in 2..=18 {
        expect_cut_as_written(Plan { top, depth, left: edge, right: edge })
      }
    }
  }
}

test "from a knot, the knife cuts half a point and then the bars that are written first" {
  cuts = knife_cuts(Panel(plan_of("10½", "4", "AP", "2B1P1B")), :right)
  expect cuts.map(made => "{made.snip.letter}{made.legs} at {made.knot.x},{made.knot.row}") == [
    "P1 at 21,0", "B1 at 20,1", "B1 at 19,2", "P2 at 19,4", "B1 at 18,5", "B1 at 17,6",
    "B1 at 16,7",
  ]
}

test "the knife takes a row's T's the way that the edge slants" {
  panel = Panel(plan_of("6", "1½", "1T1B", "1T1B", right_lean: :outward))
  expect Side.all.map(side => {
    knife_cuts(panel, side).map(made => "{made.snip.letter}{made.knot.x},{made.knot.row}").join(" ")
  }) == ["B1,0 T2,1 T4,1 B6,1 T7,2 B9,2", "B12,1 T14,1 T16,1 B17,2 T19,2 B20,3"]
}
