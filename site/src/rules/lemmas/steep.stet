// Why a repeat whose bars each follow their share of the T's spreads them evenly down an edge.
part of steep

// Each of the first `done` bars comes after its share of the T's, rounded up.
spec fn has_shares(snips: [Snip], total: Int, bars: Int, done: Int) -> Bool {
  every bar in 1..=done { 0 <= written_before(snips, bar) * bars - bar * total < bars }
}

proof fn add_share(snips: [Snip], run: [Snip], total: Int, bars: Int, done: Int) {
  require has_shares(snips, total, bars, done), snips.count(snip => snip == :bar) == done
  require every snip in run { snip == :sideways }
  require 0
    <= (snips.count(snip => snip == :sideways) + run.size) * bars - (done + 1) * total
    < bars
  claim has_shares(snips + run + [:bar], total, bars, done + 1)

  prove every bar in 1..=done {
    written_before(snips + run + [:bar], bar) == written_before(snips, bar)
  } by {
    sideways.later_snips_come_after(snips, run + [:bar], bar)
  }

  prove written_before(snips + run, done + 1) == snips.count(snip => snip == :sideways) + run.size
}

proof fn repeats_keep_their_share(written: Cut, row: Int) {
  spec total = written.count(:sideways)
  spec bars = written.count(:bar)

  require row >= 2, bars >= 1, has_shares(written.snips, total, bars, bars)

  claim 0 <= made_above(written, row) * bars - row * total < bars

  spec bar = (row - 1) % bars + 1
  prove row == (row - 1) / bars * bars + bar
}
