// The knots, the twine and the cut ends of a panel, which is all that its drawing shows.
//
// Places are in half meshes from the top left corner. Diamond netting has a knot at every other
// place in a row, and each row is shifted by one from the row above.
import ./cut { Snip }
import ./panel { Panel, Side }

part promises/twine, promises/one_piece
part lemmas/twine, lemmas/one_piece

pub data Knot { x: Int, row: Int }

fn has_knot(panel: Panel, x: Int, row: Int) -> Bool {
  claim result == is_knot(panel, x, row)

  0 <= row <= panel.depth and panel.left_at(row) <= x <= panel.right_at(row) and (x + row) % 2 != 0
}

// A row has a knot at `first`, and then one for each mesh as far as `last`.
pub data KnotRow { first: Int, last: Int }

pub fn KnotRow.size(self) -> Int { (@last - @first + 2) / 2 }

pub fn knots_in(panel: Panel, row: Int) -> KnotRow {
  require 0 <= row <= panel.depth
  claim every x: Int {
    is_knot(panel, x, row) == (result.first <= x <= result.last and (x - result.first) % 2 == 0)
  }

  // The drawing agrees with the count. Each knot is a mesh, or half of one if it's on the very
  // edge.
  spec on_edges = Int(result.first == panel.left_at(row)) + Int(result.last == panel.right_at(row))
  claim 2 * result.size() - on_edges == panel.width_at(row)

  (left, right) = (panel.left_at(row), panel.right_at(row))
  KnotRow {
    first: if has_knot(panel, left, row) { left } else { left + 1 },
    last: if has_knot(panel, right, row) { right } else { right - 1 },
  }
}

// A straight run of bars. Drawing these in place of single bars keeps a large panel quick.
pub data Strand { top: Knot, bottom: Knot }

// How far a diagonal moves to the right in each row.
pub type Slant = Int where it == 1 or it == -1

// The place for one bar, going down from `top`. It has twine if there's a knot at both of its ends.
pub data Leg { top: Knot, slant: Slant }

pub fn strands(panel: Panel) -> List<Strand> {
  // Every bar between two knots is drawn once, and nothing else is drawn.
  claim every strand in result { strand.is_diagonal() }
  claim every leg: Leg { times_drawn(result, leg) == Int(has_twine(panel, leg)) }

  var found = List<Strand>()
  tops = rim(panel)
  for at, top in tops {
    invariant every strand in found { strand.is_diagonal() }

    // A bar is drawn when the loop reaches the first knot of its diagonal.
    invariant every leg: Leg {
      times_drawn(found, leg) == starts_among(panel, tops[..at], leg)
    }

    for turn, slant in [1, -1] {
      invariant every leg: Leg {
        is_done = turn == 2 or (turn == 1 and leg.slant == 1)
        times_drawn(found, leg)
          == starts_among(panel, tops[..at], leg) + Int(is_done and starts_at(panel, top, leg))
      }

      if has_knot(panel, top.x - slant, top.row - 1) { continue }
      bottom = follow(panel, top, slant)
      proof strand_draws_its_own(panel, Strand { top, bottom }, slant)
      if bottom != top { found.push(Strand { top, bottom }) }
    }
  }

  prove every leg: Leg { starts_among(panel, tops, leg) == Int(has_twine(panel, leg)) } by {
    strand_starts_on_rim(panel, leg)
  }

  found
}

// The knots where a strand can start. They're those of the top row, and the ends of the others as
// far in as the first knot that isn't a T's.
fn rim(panel: Panel) -> List<Knot> {
  claim every knot in result { is_knot(panel, knot.x, knot.row) }
  claim every knot: Knot {
    if is_on_rim(panel, knot.x, knot.row) { result.count_of(knot) == 1 }
  }

  var knots = knots_in(panel, 0).knots(0)
  for row in 1..panel.depth + 1 {
    invariant every knot in knots { is_knot(panel, knot.x, knot.row) }
    invariant every knot: Knot {
      if is_on_rim(panel, knot.x, knot.row) { knots.count_of(knot) == Int(knot.row < row) }
    }

    ends = knots_in(panel, row)
    left = ends.first + 2 * panel.left.sideways_in(row)
    right = ends.last - 2 * panel.right.sideways_in(row)
    knots.append(KnotRow { first: ends.first, last: left }.knots(row))
    knots.append(KnotRow { first: max(right, left + 2), last: ends.last }.knots(row))
  }

  knots
}

fn KnotRow.knots(self, row: Int) -> List<Knot> {
  require @last >= @first - 2
  claim every knot: Knot {
    result.count_of(knot)
      == Int(knot.row == row and @first <= knot.x <= @last and (knot.x - @first) % 2 == 0)
  }

  knots = List.filled_by(@size(), at => Knot { x: @first + 2 * at, row })
  proof row_has_each_once(knots, @first, row)
  knots
}

// Goes down a diagonal to its last knot.
fn follow(panel: Panel, top: Knot, slant: Slant) -> Knot {
  proved require is_knot(panel, top.x, top.row)
  claim is_unbroken(panel, top, result, slant)
    and not is_knot(panel, result.x + slant, result.row + 1)

  var end = top
  while has_knot(panel, end.x + slant, end.row + 1) {
    end = Knot { x: end.x + slant, row: end.row + 1 }
  }

  end
}

// A leg of twine that the knife went through. It hangs from `knot`, and used to reach `lost_knot`.
pub data LooseEnd { knot: Knot, lost_knot: Knot, snip: Snip }

pub fn loose_ends(panel: Panel, side: Side) -> List<LooseEnd> {
  claim every end: LooseEnd { result.count_of(end) == Int(end.is_on(panel, side)) }

  var ends = List<LooseEnd>()
  for row in 0..panel.depth {
    invariant every end: LooseEnd {
      made_in = if end.snip == :sideways { end.knot.row } else { end.upper_row() }
      ends.count_of(end) == Int(end.is_on(panel, side) and made_in < row)
    }

    ends.append(sideways_ends(panel, side, row))
    ends.push(loose_end_below(panel, side, row))
  }

  ends
}

// A T cuts its knot's lower legs if the edge narrows, and its upper legs if it widens.
fn sideways_ends(panel: Panel, side: Side, row: Int) -> List<LooseEnd> {
  require 0 <= row < panel.depth
  claim every end: LooseEnd {
    result.count_of(end)
      == Int(end.is_on(panel, side) and end.snip == :sideways and end.knot.row == row)
  } by {
    sideways_legs_are_cut(panel, side, end)
  }

  lost_row = if panel.edge(side).plan.lean == :inward { row + 1 } else { row - 1 }
  knots = sideways_knots(panel, side, row)
  var ends = List<LooseEnd>()
  for at, knot in knots {
    invariant every end: LooseEnd {
      is_leg = end.lost_knot.row == lost_row and (end.lost_knot.x - end.knot.x).abs() == 1
      ends.count_of(end)
        == if is_leg and end.snip == :sideways { knots[..at].count_of(end.knot) } else { 0 }
    }

    ends.push(LooseEnd { knot, lost_knot: Knot { x: knot.x - 1, row: lost_row }, snip: :sideways })
    ends.push(LooseEnd { knot, lost_knot: Knot { x: knot.x + 1, row: lost_row }, snip: :sideways })
  }

  ends
}

// Each step of an edge cuts one leg, which belongs to whichever of its two rows sticks out further.
internal fn loose_end_below(panel: Panel, side: Side, row: Int) -> LooseEnd {
  require 0 <= row < panel.depth
  claim result.is_on(panel, side) and result.upper_row() == row and result.snip != :sideways
  claim every end: LooseEnd {
    if end.is_on(panel, side) and end.upper_row() == row and end.snip != :sideways { end == result }
  }

  edge = panel.edge(side)
  proof edge.moves_by_halves(row)
  narrows = edge.plan.lean == :inward
  upper = knot_from_end(panel, side, row, if narrows { edge.sideways_in(row) } else { 0 })
  lower = knot_from_end(panel, side, row + 1, if narrows { 0 } else { edge.sideways_in(row + 1) })
  prove (upper.x - lower.x).abs() == 1
  (outer, inner) = if upper.x == lower.x + side.outward { (upper, lower) } else { (lower, upper) }
  LooseEnd {
    knot: outer,
    lost_knot: Knot { x: outer.x + side.outward, row: inner.row },
    snip: if edge.steps[row] == :bar { :bar } else { :point },
  }
}

// A row's T knots, in the order that the knife reaches them, going the way that the edge slants.
internal fn sideways_knots(panel: Panel, side: Side, row: Int) -> List<Knot> {
  require 0 <= row < panel.depth
  claim every knot: Knot {
    result.count_of(knot) == Int(is_sideways_knot(panel, side, knot) and knot.row == row)
  }

  edge = panel.edge(side)
  outer = knot_from_end(panel, side, row, 0).x
  inner = knot_from_end(panel, side, row, edge.sideways_in(row) - 1).x
  span = if side == :left {
    KnotRow { first: outer, last: inner }
  } else {
    KnotRow { first: inner, last: outer }
  }

  goes_right = (side == :left) == (edge.plan.lean == :inward)
  if goes_right { span.knots(row) } else { span.knots(row).reversed() }
}

fn knot_from_end(panel: Panel, side: Side, row: Int, skipped: Int) -> Knot {
  ends = knots_in(panel, row)
  Knot { x: if side == :left { ends.first + 2 * skipped } else { ends.last - 2 * skipped }, row }
}
