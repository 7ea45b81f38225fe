import ./panel { Plan }
import ./samples { SmallPlan, panel_of, plan_of, short_edges, short_steep_edges }

fn picture(panel: Panel) -> List<Text> {
  List.filled_by(panel.depth + 1, row => {
    knots = knots_in(panel, row)
    " ".repeat(knots.first) + List.filled(knots.size(), "o").join(" ")
  })
}

test "a panel has the knots that were drawn by hand" {
  expect picture(Panel(plan_of("4", "3", "1P2B", "AP"))).join("\n") == """
     o o o o
    o o o o o
     o o o o
      o o o o
       o o o
      o o o o
       o o o
    """
}

// Every bar of the panel, found the slow way, by looking below each knot.
fn every_bar(panel: Panel) -> List<(Int, Int, Int)> {
  var bars = List<(Int, Int, Int)>()
  for row in 0..panel.depth {
    (above, below) = (knots_in(panel, row), knots_in(panel, row + 1))
    for x in above.first..=above.last by 2 {
      for next_x in below.first..=below.last by 2 {
        if (next_x - x).abs() == 1 { bars.push((row, x, next_x)) }
      }
    }
  }

  bars
}

test "the strands draw every bar once, and nothing else" (small: SmallPlan) {
  panel = panel_of(small.plan()) else return
  var drawn = List<(Int, Int, Int)>()
  for strand in strands(panel) {
    rows = strand.bottom.row - strand.top.row
    expect (strand.bottom.x - strand.top.x).abs() == rows
    slant = (strand.bottom.x - strand.top.x) / rows
    for down in 0..rows {
      x = strand.top.x + slant * down
      drawn.push((strand.top.row + down, x, x + slant))
    }
  }

  expect drawn.sorted() == every_bar(panel)
}

fn expect_legs_cut(plan: Plan, side: Side) {
  panel = panel_of(plan) else return
  ends = loose_ends(panel, side)
  for end in ends {
    expect has_knot(panel, end.knot.x, end.knot.row)
    expect not has_knot(panel, end.lost_knot.x, end.lost_knot.row)

    is_whole_point = end.snip == :point and 0 < end.knot.row < panel.depth
    legs = if is_whole_point or end.snip == :sideways { 2 } else { 1 }
    expect ends.count(other => other.knot == end.knot) == legs
    if end.snip == :sideways {
      expect (end.lost_knot.row > end.knot.row) == (panel.edge(side).plan.lean == :inward)
    }
  }
}

test "a point or a T cuts two legs of its knot, and a bar cuts one" (small: SmallPlan, side: Side) {
  expect_legs_cut(small.plan(), side)
}

test "in every short cut a point or a T cuts two legs and a bar one, from a knot too" {
  (top, depth, side) = (each(39, 40), each(17, 18), each(Side.left, Side.right))
  for edge in short_edges(5) {
    expect_legs_cut(Plan { top, depth, left: edge, right: edge }, side)
  }

  for edge in short_steep_edges(5) {
    expect_legs_cut(Plan { top: top + 320, depth, left: edge, right: edge }, side)
  }
}

// Picks the panel up by one knot, and counts those that come with it.
fn knots_in_one_piece(panel: Panel) -> Int {
  severed = Set.of(
    (loose_ends(panel, :left) + loose_ends(panel, :right)).map(end => (end.knot, end.lost_knot))
  )
  var waiting: List<Knot> = [Knot { x: 1, row: 0 }], held = Set<Knot>()
  while waiting.pop() is some(knot) {
    if held.has(knot) or not 0 <= knot.row <= panel.depth { continue }
    expect has_knot(panel, knot.x, knot.row)
    held.add(knot)
    for (right, down) in [(-1, -1), (1, -1), (-1, 1), (1, 1)] {
      next = Knot { x: knot.x + right, row: knot.row + down }
      if not severed.has((knot, next)) { waiting.push(next) }
    }
  }

  held.size
}

test "every narrow panel comes off the net in one piece, with all of its knots and no others" {
  (top, depth) = (each(2..=8), each(2, 3, 6))
  edges = short_edges(2) + short_steep_edges(3)
  for left in edges {
    for right in edges {
      panel = panel_of(Plan { top, depth, left, right }) else continue
      expect knots_in_one_piece(panel)
        == List.filled_by(depth + 1, row => knots_in(panel, row).size()).sum()
    }
  }
}
