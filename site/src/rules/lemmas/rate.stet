// Why an evenly mixed cut is straight, and why `mix` makes one.
part of rate

// How far these steps get ahead of a slope of so many bars in so many rows, multiplied by the rows.
spec fn drift(steps: [Step], bars: Int, rows: Int) -> Int {
  steps.count(step => step == :bar) * rows - steps.size * bars
}

spec fn drift_within(repeat: [Step], done: Int) -> Int {
  drift(repeat[..done], repeat.count(step => step == :bar), repeat.size)
}

// Along one repeat, the edge's drift from the repeat's own slope varies by less than a mesh.
spec fn is_even(repeat: [Step]) -> Bool {
  every one in 0..=repeat.size {
    every other in 0..=repeat.size {
      drift_within(repeat, one) - drift_within(repeat, other) < one_mesh * repeat.size
    }
  }
}

spec fn is_evenly_mixed(cut: Cut) -> Bool {
  is_even(cut.written_steps()) and never_leaves_its_repeat(cut)
}

// With a point at one end, the half point that an edge may open with is a part of the repeat.
spec fn never_leaves_its_repeat(cut: Cut) -> Bool {
  cut.snips[0] == :point or cut.snips.last() == :point or not cut.snips.has(:point)
}

proof fn even_cut_is_straight(cut: Cut, depth: Int, starts_on_knot: Bool) {
  require depth > 0, is_evenly_mixed(cut)
  claim is_straight(cut, depth, starts_on_knot)

  spec repeat = cut.written_steps()
  spec bars = cut.bars_above(depth, starts_on_knot)
  drift_repeats(cut, depth, starts_on_knot)
  prove every row in 0..=depth {
    (cut.bars_above(row, starts_on_knot) * depth - row * bars).abs() < one_mesh * depth
  } by {
    drift_repeats(cut, row, starts_on_knot)
    near_both_corners(
      row,
      cut.bars_above(row, starts_on_knot),
      depth,
      bars,
      repeat.size,
      repeat.count(step => step == :bar),
    )
  }
}

// A whole repeat has no drift, so an edge's drift only depends on its place in the repeat.
proof fn drift_repeats(cut: Cut, row: Int, starts_on_knot: Bool) {
  require row >= 0, never_leaves_its_repeat(cut)

  spec repeat = cut.written_steps()
  claim cut.bars_above(row, starts_on_knot) * repeat.size - row * repeat.count(step => step == :bar)
    == drift_within(repeat, cut.place_at(row, starts_on_knot))
      - drift_within(repeat, cut.place_at(0, starts_on_knot))

  if row > 0 {
    drift_repeats(cut, row - 1, starts_on_knot)
    spec place = cut.place_at(row - 1, starts_on_knot)
    prove cut.place_at(row, starts_on_knot) == if place + 1 == repeat.size { 0 } else { place + 1 }
    prove drift_within(repeat, cut.place_at(row, starts_on_knot)) == drift_within(repeat, place + 1)
    prove if cut.snips.last() == :point { repeat.last() == :off_point }
    prove cut.step_below(row - 1, starts_on_knot) == repeat[place]
    prove cut.bars_above(row, starts_on_knot)
      == cut.bars_above(row - 1, starts_on_knot) + Int(repeat[place] == :bar)
  }
}

// Draw a line of any one slope through each corner. A place that's near both of those is also near
// the line between the corners.
proof fn near_both_corners(row: Int, inset: Int, depth: Int, loss: Int, rows: Int, bars: Int) {
  require 0 <= row <= depth, depth > 0, rows > 0
  require (inset * rows - row * bars).abs() < one_mesh * rows
  require ((inset - loss) * rows - (row - depth) * bars).abs() < one_mesh * rows
  claim (inset * depth - row * loss).abs() < one_mesh * depth

  spec from_top = inset * rows - row * bars
  spec from_bottom = (inset - loss) * rows - (row - depth) * bars
  spec limit = one_mesh * rows - 1
  prove -(depth - row) * limit <= (depth - row) * from_top <= (depth - row) * limit
  prove -row * limit <= row * from_bottom <= row * limit
}

// Limits on the drift of a repeat that's being built, which will have this many points and bars.
spec data Band { points: Int, bars: Int, least: Int, most: Int }

spec fn Band.drift(self, steps: [Step]) -> Int { drift(steps, @bars, 2 * @points + @bars) }

spec fn Band.drift_after(self, snips: [Snip]) -> Int { @drift(snips.flat_map(steps_of)) }

spec fn Band.holds(self, snips: [Snip]) -> Bool {
  steps = snips.flat_map(steps_of)
  every done in 0..=steps.size { @least <= @drift(steps[..done]) <= @most }
}

proof fn Band.add_point(self, snips: [Snip]) {
  require @bars >= 0
  claim @drift_after(snips + [:point]) == @drift_after(snips) - 2 * @bars
  claim if @holds(snips) and @drift_after(snips + [:point]) >= @least { @holds(snips + [:point]) }
}

proof fn Band.add_bars(self, snips: [Snip], run: [Snip]) {
  require @points >= 0, every snip in run { snip == :bar }
  claim @drift_after(snips + run) == @drift_after(snips) + 2 * @points * run.size
  claim if @holds(snips) and @drift_after(snips + run) <= @most { @holds(snips + run) }

  if run.size > 0 {
    @add_bars(snips, run[..run.size - 1])
    prove (snips + run).flat_map(steps_of)
      == (snips + run[..run.size - 1]).flat_map(steps_of) + [:bar]
  }
}

proof fn Band.makes_even(self, snips: [Snip]) {
  require @holds(snips), @most - @least < one_mesh * (2 * @points + @bars)
  require snips.count(snip => snip == :point) == @points, snips.count(snip => snip == :bar) == @bars
  claim is_even(snips.flat_map(steps_of))

  steps_are_counted(snips)
}
