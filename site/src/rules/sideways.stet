// Which rows a cut's T's are made in.
import ./cut { Cut, Snip, most_snips, number_of }
import ./halves { Count }

part promises/sideways
part lemmas/sideways

// The most that one edge can make.
pub const most_made = 1000

pub const limit_advice = "An edge can have up to {most_made} sideways cuts."

// For each row of an edge, how many T's are made above it.
pub fn running_totals(written: Cut, depth: Count) -> List<Int> {
  claim result.size == depth + 1
  claim every row, total in result { total == made_above(written, row) }
  claim every row in 0..depth { result[row] <= result[row + 1] } by {
    made_adds_up(written, row, row + 1)
  }

  var before_bar = List<Int>(), in_repeat = 0
  for at, snip in written.snips {
    invariant in_repeat == number_of(:sideways, written.snips[..at])
    invariant before_bar.size == number_of(:bar, written.snips[..at])
    invariant every bar, total in before_bar {
      total == written_before(written.snips[..at], bar + 1)
    }

    if snip == :sideways { in_repeat += 1 }
    if snip == :bar { before_bar.push(in_repeat) }
  }

  List.filled_by(depth + 1, row => {
    if row <= 1 or in_repeat == 0 { return 0 }
    (row - 1) / before_bar.size * in_repeat + before_bar[(row - 1) % before_bar.size]
  })
}
