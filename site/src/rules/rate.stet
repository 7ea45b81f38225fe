// Finds a repeating cut that has a given number of bars in a given depth.
import ./cut { Cut, Snip, Step, bars_in, steps_are_counted, steps_of }
import ./halves { Count, one_mesh }

part promises/rate
part lemmas/rate

// A short repeat is the easiest to keep in mind, so this tries those first. A repeat that's as deep
// as the whole edge always works.
pub fn cut_with(bars: Size, depth: Count, starts_on_knot: Bool) -> Cut {
  require bars <= depth
  claim bars_in(result.steps(depth, starts_on_knot)) == bars
  claim not result.has_sideways()
  claim is_straight(result, depth, starts_on_knot) by {
    even_cut_is_straight(result, depth, starts_on_knot)
  }

  if bars == depth { return Cut { snips: [:bar] } }

  for repeat_depth in 2..depth {
    for cut in cuts_near(bars * repeat_depth / depth, repeat_depth) {
      if bars_in(cut.steps(depth, starts_on_knot)) == bars { return cut }
    }
  }

  single_repeat(bars, depth, starts_on_knot)
}

// The evenly mixed cuts whose repeat has this depth, and this many bars or one more.
fn cuts_near(bars: Size, repeat_depth: Size) -> List<Cut> {
  claim every cut in result { is_evenly_mixed(cut) and not cut.has_sideways() }

  points = (repeat_depth - bars) / 2
  if points < 1 { return [] }

  fitting_bars = repeat_depth - 2 * points
  [mix(points, fitting_bars, true), mix(points, fitting_bars, false)]
}

// If the depth leaves an odd half point, that has to fall at the top of an edge that starts on a
// knot, and otherwise at the bottom.
fn single_repeat(bars: Size, depth: Count, starts_on_knot: Bool) -> Cut {
  require bars < depth
  claim bars_in(result.steps(depth, starts_on_knot)) == bars
  claim is_evenly_mixed(result) and not result.has_sideways()

  cut = mix((depth - bars + 1) / 2, bars, starts_on_knot)
  spec repeat = cut.repeat()
  spec steps = cut.steps(depth, starts_on_knot)

  // The edge is the whole repeat, or all of it but for half a point, so no bar is left out.
  prove repeat.size == depth or repeat.size == depth + 1
  prove if not starts_on_knot { steps == repeat[..depth] }
  prove if starts_on_knot and repeat.size > depth { steps == repeat[1..] }
  prove if starts_on_knot and repeat.size == depth { steps == repeat[1..] + repeat[..1] }
  cut
}

// Shares the bars out among the points, so that the edge keeps close to a straight line.
pub fn mix(points: Size, bars: Size, is_point_first: Bool) -> Cut {
  require points >= 1
  claim result.count(:point) == points and result.count(:bar) == bars
  claim result.snips[if is_point_first { 0 } else { result.snips.size - 1 }] == :point
  claim is_evenly_mixed(result) and not result.has_sideways()

  // A point puts the edge behind its slope, and the bars that go with it never quite make that up.
  spec most = if is_point_first { 0 } else { 2 * bars }
  spec band = Band { points, bars, least: most - 2 * (bars + points), most }
  var snips = List<Snip>(), placed = 0
  for done in 0..points {
    invariant placed == done * bars / points
    invariant snips.count(snip => snip == :point) == done
      and snips.count(snip => snip == :bar) == placed
    invariant snips.size == done + placed
    invariant if done > 0 {
      snips[if is_point_first { 0 } else { snips.size - 1 }] == :point
    }

    invariant band.holds(snips) and band.drift_after(snips) == 2 * (placed * points - done * bars)

    due = (done + 1) * bars / points
    run = List.filled(due - placed, Snip.bar)
    proof band.add_point(snips)
    if is_point_first { snips.push(:point) }
    proof band.add_bars(snips, run)
    snips.extend(run)
    proof band.add_point(snips)
    if not is_point_first { snips.push(:point) }
    placed = due
  }

  proof band.makes_even(snips)
  Cut { snips }
}
