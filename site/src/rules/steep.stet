// Finds a repeating cut that's all bars, and has a given number of T's in a given depth.
import ./cut { Cut, Snip, number_of }
import ./halves { Count }
import ./sideways { made_above, most_made, written_before }

// The T's that are made above each row are its share of them, rounded up. That leaves out the row
// that the first bar reaches, since the T's that open the edge wait for it.
pub spec fn is_evenly_spread(written: Cut, depth: Int) -> Bool {
  total = made_above(written, depth)
  every row in 2..=depth { 0 <= made_above(written, row) * depth - row * total < depth }
}

pub fn cut_with(total: Size, depth: Count) -> Cut {
  require total <= most_made
  claim not result.snips.has(:point) and (result.snips[0] == :sideways) == (total > 0)
  claim made_above(result, depth) == total and is_evenly_spread(result, depth)

  // The repeat has the edge's own rate, and no fewer bars could have that.
  claim result.count(:sideways) * depth == result.count(:bar) * total
  claim every fewer in 1..result.count(:bar) { fewer * total % depth != 0 }

  var bars = 1
  while bars * total % depth != 0 { bars += 1 }
  mix(bars * total / depth, bars)
}

// Each bar comes after its share of the T's.
fn mix(total: Size, bars: Size) -> Cut {
  require bars >= 1

  var snips = List<Snip>(), placed = 0
  for done in 0..bars {
    due = ((done + 1) * total).ceil_div(bars)
    snips.extend(List.filled(due - placed, Snip.sideways))
    snips.push(:bar)
    placed = due
  }

  Cut { snips }
}
