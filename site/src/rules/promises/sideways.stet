// Which rows a written cut's T's belong in.
part of sideways

// The T's that are written before a bar. The first bar is number 1.
pub spec fn written_before(snips: [Snip], bar: Int) -> Int {
  claim 0 <= result <= snips.count(snip => snip == :sideways)
  claim if bar > snips.count(snip => snip == :bar) {
    result == snips.count(snip => snip == :sideways)
  }

  last = snips.last() else return 0
  earlier = snips[..snips.size - 1]
  written_before(earlier, bar)
    + Int(last == :sideways and earlier.count(snip => snip == :bar) < bar)
}

// The T's that are made above a row, which are all that an edge has if it ends there. They're those
// that come before the bar that reaches the row, though none is made in the top row.
pub spec fn made_above(written: Cut, row: Int) -> Int {
  claim 0 <= result <= most_snips * max(row, 0)

  if row <= 1 or not written.has_sideways() { return 0 }
  bars = written.count(:bar)
  (row - 1) / bars * written.count(:sideways) + written_before(written.snips, (row - 1) % bars + 1)
}
