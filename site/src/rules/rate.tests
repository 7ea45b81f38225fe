import ./edge { Edge, EdgePlan }
import ./notation

fn rate(lost_meshes: Size, deep_meshes: Size) -> Text {
  notation.show(cut_with(2 * lost_meshes, 2 * deep_meshes, false))
}

expect rate(0, 60) == "AP"
expect rate(12, 60) == "2P1B"
expect rate(15, 60) == "2P1B 1P1B"
expect rate(20, 60) == "1P1B"
expect rate(30, 60) == "1P2B"
expect rate(40, 60) == "1P4B"
expect rate(30, 70) == "1P1B 1P2B"
expect rate(60, 60) == "AB"

// In half meshes, multiplied by the depth so that it's a whole number.
fn furthest_from_straight(bars: Size, depth: Size, starts_on_knot: Bool) -> Int {
  plan = EdgePlan { cut: cut_with(bars, depth, starts_on_knot), lean: :inward }
  var furthest = 0
  for row, inset in Edge(plan, depth, starts_on_knot).insets {
    furthest = max(furthest, (inset * depth - row * bars).abs())
  }

  furthest
}

test "a suggested edge keeps within a mesh of a straight line" {
  starts_on_knot = each(false, true)
  for depth in 2..=80 {
    for bars in 0..=depth {
      expect furthest_from_straight(bars, depth, starts_on_knot) < 2 * depth
    }
  }
}

test "the deepest suggested edge keeps within a mesh of a straight line" {
  expect furthest_from_straight(each(1, 3, 667, 1001, 1999), 2000, false) < 2 * 2000
}
