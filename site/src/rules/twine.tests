import ./samples { SmallPlan, plan_of }

fn picture(panel: Panel) -> List<Text> {
  List.filled_by(panel.depth + 1, row => {
    knots = knots_in(panel, row)
    " ".repeat(knots.first) + List.filled(knots.size(), "o").join(" ")
  })
}

test "a panel has the knots that were drawn by hand" {
  expect picture(Panel(plan_of("4", "3", "1P2B", "AP"))).join("\n") == """
     o o o o
    o o o o o
     o o o o
      o o o o
       o o o
      o o o o
       o o o
    """
}

// Every bar of the panel, found the slow way, by looking below each knot.
fn every_bar(panel: Panel) -> List<(Int, Int, Int)> {
  var bars = List<(Int, Int, Int)>()
  for row in 0..panel.depth {
    (above, below) = (knots_in(panel, row), knots_in(panel, row + 1))
    for x in above.first..=above.last by 2 {
      for next_x in below.first..=below.last by 2 {
        if (next_x - x).abs() == 1 { bars.push((row, x, next_x)) }
      }
    }
  }

  bars
}

test "the strands draw every bar once, and nothing else" (plan: SmallPlan) {
  panel = plan.panel() else return
  var drawn = List<(Int, Int, Int)>()
  for strand in strands(panel) {
    rows = strand.bottom.row - strand.top.row
    expect (strand.bottom.x - strand.top.x).abs() == rows
    slant = (strand.bottom.x - strand.top.x) / rows
    for down in 0..rows {
      x = strand.top.x + slant * down
      drawn.push((strand.top.row + down, x, x + slant))
    }
  }

  expect drawn.sorted() == every_bar(panel)
}

test "a point cuts two legs of its knot, and a bar cuts one" (plan: SmallPlan, side: Side) {
  panel = plan.panel() else return
  ends = loose_ends(panel, side)
  for end in ends {
    expect has_knot(panel, end.knot.x, end.knot.row)
    expect not has_knot(panel, end.lost_knot.x, end.lost_knot.row)

    is_whole_point = end.snip == :point and 0 < end.knot.row < panel.depth
    expect ends.count(other => other.knot == end.knot) == if is_whole_point { 2 } else { 1 }
  }
}

test "the knife makes the cuts that were written, over and over" (plan: SmallPlan) {
  panel = plan.panel() else return
  written = plan.left.cut.snips
  for at, made in knife_cuts(panel, :left) { expect made.snip == written[at % written.size] }
}
