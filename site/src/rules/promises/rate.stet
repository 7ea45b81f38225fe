// What it means for an edge to be straight.
part of rate

// In every row, the edge is less than a mesh from the straight line between its two corners. Both
// sides are multiplied by the depth, so that they're whole numbers.
pub spec fn is_straight(cut: Cut, depth: Int, starts_on_knot: Bool) -> Bool {
  bars = cut.bars_above(depth, starts_on_knot)
  every row in 0..=depth {
    (cut.bars_above(row, starts_on_knot) * depth - row * bars).abs() < one_mesh * depth
  }
}
