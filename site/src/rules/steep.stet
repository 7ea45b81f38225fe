// Finds a repeating cut that's all bars, and has a given number of T's in a given depth.
import ./cut { Cut, Snip, number_of }
import ./halves { Count }
import ./sideways { made_above, most_made, written_before }

part promises/steep
part lemmas/steep

pub fn cut_with(total: Size, depth: Count) -> Cut {
  require total <= most_made
  claim not result.snips.has(:point) and (result.snips[0] == :sideways) == (total > 0)
  claim made_above(result, depth) == total and is_evenly_spread(result, depth)

  // The repeat has the edge's own rate, and no fewer bars could have that.
  claim result.count(:sideways) * depth == result.count(:bar) * total
  claim every fewer in 1..result.count(:bar) { fewer * total % depth != 0 }

  var bars = 1
  while bars * total % depth != 0 {
    invariant 1 <= bars <= depth and every fewer in 1..bars { fewer * total % depth != 0 }

    bars += 1
  }

  written = mix(bars * total / depth, bars)
  prove every row in 2..=depth { 0 <= made_above(written, row) * depth - row * total < depth } by {
    repeats_keep_their_share(written, row)
  }

  written
}

// Each bar comes after its share of the T's.
fn mix(total: Size, bars: Size) -> Cut {
  require bars >= 1
  claim result.count(:sideways) == total and result.count(:bar) == bars
  claim not result.snips.has(:point) and (result.snips[0] == :sideways) == (total > 0)
  claim has_shares(result.snips, total, bars, bars)

  var snips = List<Snip>(), placed = 0
  for done in 0..bars {
    invariant 0 <= placed * bars - done * total < bars
    invariant number_of(:sideways, snips) == placed and number_of(:bar, snips) == done
    invariant not snips.has(:point) and snips.size == placed + done
    invariant done == 0 or (snips[0] == :sideways) == (total > 0)
    invariant has_shares(snips, total, bars, done)

    due = ((done + 1) * total).ceil_div(bars)
    run = List.filled(due - placed, Snip.sideways)
    proof add_share(snips, run, total, bars, done)
    snips.extend(run)
    snips.push(:bar)
    placed = due
  }

  Cut { snips }
}
