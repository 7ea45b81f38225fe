const point_two_bars = Cut { snips: [:point, :bar, :bar] }

test "a cut repeats until the depth runs out, even in the middle of a point" {
  expect point_two_bars.steps(5, false) == [:onto_point, :off_point, :bar, :bar, :onto_point]
}

test "from a knot, a cut opens with half a point" {
  expect point_two_bars.steps(5, true) == [:off_point, :bar, :bar, :onto_point, :off_point]
  expect Cut { snips: [:bar, :point] }.steps(3, true) == [:off_point, :bar, :onto_point]
  expect Cut { snips: [:bar, :point, :bar] }.steps(6, true)
    == [:off_point, :bar, :onto_point, :off_point, :bar, :bar]
}

test "a cut of all bars is the same from a knot" {
  expect Cut { snips: [:bar] }.steps(3, each(true, false)) == [:bar, :bar, :bar]
}

test "whole repeats have all their bars, wherever they start" (cut: Cut, starts_on_knot: Bool) {
  opening_half = Int(starts_on_knot and cut.snips[0] == :bar and cut.snips.has(:point))
  repeats = (2000 - opening_half) / cut.repeat().size
  depth = Count.of(opening_half + repeats * cut.repeat().size) else return
  expect bars_in(cut.steps(depth, starts_on_knot)) == repeats * cut.count(:bar)
}
