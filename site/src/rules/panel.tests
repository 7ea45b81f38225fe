import ./cut { bars_in }
import ./notation
import ./samples { plan_of }

fn finish_of(plan: Plan) -> Text { halves.show(Panel(plan).finish()) }

test "the usual cutting rates lose what the net maker's tables say" {
  rates = [
    ("AP", "100"), ("2P1B", "88"), ("1P1B", "80"), ("1P2B", "70"), ("1P3B", "64"), ("1P4B", "60"),
    ("AB", "40"),
  ]
  for (rate, finish) in rates {
    expect finish_of(plan_of("100", "60", rate, "AP")) == finish
    expect finish_of(plan_of("100", "60", "AP", rate)) == finish
    expect finish_of(plan_of("100½", "60", "AP", rate)) == "{finish}½"
  }
}

test "a point keeps the width for a mesh, and each bar takes off a half" {
  panel = Panel(plan_of("10", "3½", "1P2B", "AP"))
  expect List.filled_by(8, row => panel.width_at(row)) == [20, 20, 20, 19, 18, 18, 18, 17]
  expect (panel.left.steps.size, bars_in(panel.left.steps), panel.left.loss()) == (7, 3, 3)
}

test "an edge that leans out adds width" {
  expect finish_of(plan_of("10", "8", "1P2B", "AP", left_lean: :outward)) == "14"
  expect finish_of(plan_of("10", "80", "AB", "AB", right_lean: :outward)) == "10"
}

test "a panel can come down to one mesh, and no further" {
  expect finish_of(plan_of("10", "4½", "AB", "AB")) == "1"
  expect Panel(plan_of("10", "5", "AB", "AB")) fails Faults { edges_meet_at: some(10), .. }
}

test "edges that cross are refused, even if they part again before the bottom" {
  expect Panel(plan_of("2", "6", "4B4P", "4P4B", right_lean: :outward)) fails Faults {
    edges_meet_at: some(3),
    ..,
  }
}

fn widths_of(plan: Plan) -> List<Text> {
  panel = Panel(plan)
  List.filled_by(plan.depth + 1, row => halves.show(panel.width_at(row)))
}

test "a T's knot counts in its own row, whether the edge narrows or widens" {
  expect widths_of(plan_of("80", "14", "1T2B", "2b1m"))[..6] == ["80", "79", "77", "74", "73", "70"]
  expect widths_of(plan_of("6", "2", "AP", "1T1B", right_lean: :outward))
    == ["6", "8½", "10", "11½", "12"]
}

test "from an odd half mesh, a cut with a T keeps its half" {
  expect widths_of(plan_of("10½", "2", "AP", "1T2B")) == ["10½", "10", "8½", "7", "6½"]
}

test "a row of T knots alone doesn't hold a panel together" {
  plan = plan_of("2", "4", "1T1B", "1T1B", right_lean: :outward)
  expect Panel(plan) fails Faults { edges_meet_at: some(1), has_too_many_sideways: false }
  expect plan.depth_to_stop_at() is none
}

test "it's the T's that are made that are limited, on either edge" {
  (left, right) = each(("2000B2000T", "1000T2000B"), ("1000T2000B", "AP"))
  plan = plan_of("1", "1000", left, right, left_lean: :outward, right_lean: :outward)
  expect Panel(plan) succeeds

  over = edge.EdgePlan { cut: notation.parse("1000T1999B1T1B"), lean: :outward }
  for too_many in [Plan { ..plan, left: over }, Plan { ..plan, right: over }] {
    expect Panel(too_many) fails Faults { edges_meet_at: none, has_too_many_sideways: true }
    expect too_many.depth_to_stop_at() == 1999
  }
}
