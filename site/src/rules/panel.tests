import ./cut { bars_in }
import ./samples { plan_of }

fn finish_of(plan: Plan) -> Text { halves.show(Panel(plan).finish()) }

test "the usual cutting rates lose what the net maker's tables say" {
  rates = [
    ("AP", "100"), ("2P1B", "88"), ("1P1B", "80"), ("1P2B", "70"), ("1P3B", "64"), ("1P4B", "60"),
    ("AB", "40"),
  ]
  for (rate, finish) in rates {
    expect finish_of(plan_of("100", "60", rate, "AP")) == finish
    expect finish_of(plan_of("100", "60", "AP", rate)) == finish
    expect finish_of(plan_of("100½", "60", "AP", rate)) == "{finish}½"
  }
}

test "a point keeps the width for a mesh, and each bar takes off a half" {
  panel = Panel(plan_of("10", "3½", "1P2B", "AP"))
  expect List.filled_by(8, row => panel.width_at(row)) == [20, 20, 20, 19, 18, 18, 18, 17]
  expect (panel.left.steps.size, bars_in(panel.left.steps), panel.left.loss()) == (7, 3, 3)
}

test "an edge that leans out adds width" {
  expect finish_of(plan_of("10", "8", "1P2B", "AP", left_lean: :outward)) == "14"
  expect finish_of(plan_of("10", "80", "AB", "AB", right_lean: :outward)) == "10"
}

test "a panel can come down to one mesh, and no further" {
  expect finish_of(plan_of("10", "4½", "AB", "AB")) == "1"
  expect Panel(plan_of("10", "5", "AB", "AB")) fails EdgesMeet { row: 10 }
}

test "edges that cross are refused, even if they part again before the bottom" {
  expect Panel(plan_of("2", "6", "4B4P", "4P4B", right_lean: :outward)) fails EdgesMeet { row: 3 }
}
