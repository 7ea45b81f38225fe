import ./panel { Plan }
import ./samples { SmallPlan, panel_of, plan_of, short_edges }

fn picture(panel: Panel) -> List<Text> {
  List.filled_by(panel.depth + 1, row => {
    knots = knots_in(panel, row)
    " ".repeat(knots.first) + List.filled(knots.size(), "o").join(" ")
  })
}

test "a panel has the knots that were drawn by hand" {
  expect picture(Panel(plan_of("4", "3", "1P2B", "AP"))).join("\n") == """
     o o o o
    o o o o o
     o o o o
      o o o o
       o o o
      o o o o
       o o o
    """
}

// Every bar of the panel, found the slow way, by looking below each knot.
fn every_bar(panel: Panel) -> List<(Int, Int, Int)> {
  var bars = List<(Int, Int, Int)>()
  for row in 0..panel.depth {
    (above, below) = (knots_in(panel, row), knots_in(panel, row + 1))
    for x in above.first..=above.last by 2 {
      for next_x in below.first..=below.last by 2 {
        if (next_x - x).abs() == 1 { bars.push((row, x, next_x)) }
      }
    }
  }

  bars
}

test "the strands draw every bar once, and nothing else" (small: SmallPlan) {
  panel = panel_of(small.plan()) else return
  var drawn = List<(Int, Int, Int)>()
  for strand in strands(panel) {
    rows = strand.bottom.row - strand.top.row
    expect (strand.bottom.x - strand.top.x).abs() == rows
    slant = (strand.bottom.x - strand.top.x) / rows
    for down in 0..rows {
      x = strand.top.x + slant * down
      drawn.push((strand.top.row + down, x, x + slant))
    }
  }

  expect drawn.sorted() == every_bar(panel)
}

fn expect_legs_cut(plan: Plan, side: Side) {
  panel = panel_of(plan) else return
  ends = loose_ends(panel, side)
  for end in ends {
    expect has_knot(panel, end.knot.x, end.knot.row)
    expect not has_knot(panel, end.lost_knot.x, end.lost_knot.row)

    is_whole_point = end.snip == :point and 0 < end.knot.row < panel.depth
    expect ends.count(other => other.knot == end.knot) == if is_whole_point { 2 } else { 1 }
  }
}

test "a point cuts two legs of its knot, and a bar cuts one" (small: SmallPlan, side: Side) {
  expect_legs_cut(small.plan(), side)
}

test "that holds for every short cut, and from a knot too" {
  (top, depth, side) = (each(39, 40), each(17, 18), each(Side.left, Side.right))
  for edge in short_edges(5) {
    expect_legs_cut(Plan { top, depth, left: edge, right: edge }, side)
  }
}

// Each snip and the legs that it cuts, as a cutter would read them off, until the depth runs out.
fn read_off(written: [Snip], depth: Int, starts_on_knot: Bool) -> List<(Snip, Int)> {
  var made = List<(Snip, Int)>(), next = 0, rows_left = depth
  if starts_on_knot and written.has(:point) {
    made.push((:point, 1))
    (next, rows_left) = (Int(written[0] == :point), depth - 1)
  }

  while rows_left > 0 {
    if next == written.size { next = 0 }
    legs = if written[next] == :point { min(2, rows_left) } else { 1 }
    made.push((written[next], legs))
    next += 1
    rows_left -= legs
  }

  made
}

fn expect_cut_as_written(plan: Plan) {
  panel = panel_of(plan) else return
  expect knife_cuts(panel, :left).map(made => (made.snip, made.legs))
    == read_off(plan.left.cut.snips, plan.depth, false)
  expect knife_cuts(panel, :right).map(made => (made.snip, made.legs))
    == read_off(plan.right.cut.snips, plan.depth, plan.top % 2 == 1)
}

test "the knife makes the cuts that were written, over and over" (small: SmallPlan) {
  expect_cut_as_written(small.plan())
}

test "the knife follows every short cut, on either edge, and from a knot too" {
  for edge in short_edges(5) {
    for top in [39, 40] {
      for depth in 2..=18 {
        expect_cut_as_written(Plan { top, depth, left: edge, right: edge })
      }
    }
  }
}

test "from a knot, the knife cuts half a point and then the bars that are written first" {
  cuts = knife_cuts(Panel(plan_of("10½", "4", "AP", "2B1P1B")), :right)
  expect cuts.map(made => "{made.snip.letter}{made.legs} at {made.knot.x},{made.knot.row}") == [
    "P1 at 21,0", "B1 at 20,1", "B1 at 19,2", "P2 at 19,4", "B1 at 18,5", "B1 at 17,6",
    "B1 at 16,7",
  ]
}
