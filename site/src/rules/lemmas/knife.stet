// Why no cut has more than two legs, and why the cuts' legs add up to the depth.
part of knife

// A leg hangs from the row above it or the row below, so no three can hang from the same knot.
proof fn each_knot_loses_two_legs_at_most(runs: [Run<(Knot, Snip)>], legs: [(Knot, Snip)]) {
  require spread(runs) == legs, every run in runs { run.times >= 1 }
  require every row, leg in legs { row <= leg.0.row <= row + 1 }
  claim runs.sum(run => run.times) == legs.size
  claim every run in runs { run.times <= 2 }

  if runs.last() is some(last) {
    earlier = runs[..runs.size - 1]
    repeats_are_alike(last.item, last.times)

    // The last run's first leg and its last leg hang from the same knot.
    prove legs[legs.size - 1] == last.item and legs[legs.size - last.times] == last.item
    each_knot_loses_two_legs_at_most(earlier, legs[..legs.size - last.times])
  }
}

proof fn repeats_are_alike(leg: (Knot, Snip), times: Int) {
  claim every other in repeated([leg], times) { other == leg }

  if times > 0 { repeats_are_alike(leg, times - 1) }
}
