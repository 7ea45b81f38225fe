// How the T's of any cut add up.
part of sideways

internal proof fn made_adds_up(written: Cut, upper: Int, lower: Int) {
  require upper <= lower
  claim 0 <= made_above(written, upper) <= made_above(written, lower)

  // The lower row is either further into the same repeat, or in a later one.
  if written.has_sideways() and upper > 1 {
    spec bars = written.count(:bar)
    written_adds_up(written.snips, (upper - 1) % bars + 1, (lower - 1) % bars + 1)
    prove (upper - 1) / bars <= (lower - 1) / bars
  }
}

proof fn written_adds_up(snips: [Snip], earlier: Int, later: Int) {
  claim if earlier <= later {
    written_before(snips, earlier) <= written_before(snips, later)
  }

  if snips.size > 0 { written_adds_up(snips[..snips.size - 1], earlier, later) }
}

internal proof fn later_snips_come_after(snips: [Snip], later: [Snip], bar: Int) {
  require bar <= snips.count(snip => snip == :bar)
  claim written_before(snips + later, bar) == written_before(snips, bar)

  if later.size > 0 { later_snips_come_after(snips, later[..later.size - 1], bar) }
}
