// What it means for an edge's T's to be spread evenly.
part of steep

// The T's that are made above each row are its share of them, rounded up. That leaves out the row
// that the first bar reaches, since the T's that open the edge wait for it.
pub spec fn is_evenly_spread(written: Cut, depth: Int) -> Bool {
  total = made_above(written, depth)
  every row in 2..=depth { 0 <= made_above(written, row) * depth - row * total < depth }
}
