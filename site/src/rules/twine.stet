// The knots and the twine of a panel, which is all that its drawing shows.
//
// Places are in half meshes from the top left corner. Diamond netting has a knot at every other
// place in a row, and each row is shifted by one from the row above.
import ./cut { Snip }
import ./panel { Panel, Side }
import ./runs { Run, repeated, runs_of, spread }

part proofs/twine

pub data Knot { x: Int, row: Int }

// The top row and every second one below it have their knots at the odd places.
pub spec fn is_knot(panel: Panel, x: Int, row: Int) -> Bool {
  0 <= row <= panel.depth
    and x.floor_mod(2) != row % 2
    and panel.left.insets[row] <= x <= panel.top - panel.right.insets[row]
}

fn has_knot(panel: Panel, x: Int, row: Int) -> Bool {
  claim result == is_knot(panel, x, row)

  0 <= row <= panel.depth and panel.left_at(row) <= x <= panel.right_at(row) and (x + row) % 2 != 0
}

// A row has a knot at `first`, and then one for each mesh as far as `last`.
pub data KnotRow { first: Int, last: Int }

pub fn KnotRow.size(self) -> Int { (@last - @first) / 2 + 1 }

pub fn knots_in(panel: Panel, row: Int) -> KnotRow {
  require 0 <= row <= panel.depth
  claim every x: Int {
    is_knot(panel, x, row) == (result.first <= x <= result.last and (x - result.first) % 2 == 0)
  }

  // The drawing agrees with the count. Each knot is a mesh, or half of one if it's on the very
  // edge.
  spec on_edges = Int(result.first == panel.left_at(row)) + Int(result.last == panel.right_at(row))
  claim 2 * result.size() - on_edges == panel.width_at(row)

  (left, right) = (panel.left_at(row), panel.right_at(row))
  KnotRow {
    first: if has_knot(panel, left, row) { left } else { left + 1 },
    last: if has_knot(panel, right, row) { right } else { right - 1 },
  }
}

// A straight run of bars. Drawing these in place of single bars keeps a large panel quick.
pub data Strand { top: Knot, bottom: Knot }

// How far a diagonal moves to the right in each row.
pub type Slant = Int where it == 1 or it == -1

// The place for one bar, going down from `top`. It has twine if there's a knot at both of its ends.
pub data Leg { top: Knot, slant: Slant }

pub spec fn has_twine(panel: Panel, leg: Leg) -> Bool {
  is_knot(panel, leg.top.x, leg.top.row) and is_knot(panel, leg.top.x + leg.slant, leg.top.row + 1)
}

pub spec fn is_down_from(top: Knot, knot: Knot, slant: Int) -> Bool {
  knot.row >= top.row
    and knot.row - top.row == if slant == 1 { knot.x - top.x } else { top.x - knot.x }
}

pub spec fn Strand.is_diagonal(self) -> Bool {
  @top != @bottom and (is_down_from(@top, @bottom, 1) or is_down_from(@top, @bottom, -1))
}

pub spec fn Strand.draws(self, leg: Leg) -> Bool {
  is_down_from(@top, leg.top, leg.slant)
    and is_down_from(leg.top, @bottom, leg.slant)
    and leg.top != @bottom
}

pub spec fn times_drawn(drawn: [Strand], leg: Leg) -> Int {
  drawn.count(strand => strand.draws(leg))
}

pub fn strands(panel: Panel) -> List<Strand> {
  // Every bar between two knots is drawn once, and nothing else is drawn.
  claim every strand in result { strand.is_diagonal() }
  claim every leg: Leg { times_drawn(result, leg) == Int(has_twine(panel, leg)) }

  var found = List<Strand>()
  tops = rim(panel)
  for at, top in tops {
    invariant every strand in found { strand.is_diagonal() }

    // A bar is drawn when the loop reaches the first knot of its diagonal.
    invariant every leg: Leg {
      times_drawn(found, leg) == starts_among(panel, tops[..at], leg)
    }

    for turn, slant in [1, -1] {
      invariant every leg: Leg {
        is_done = turn == 2 or (turn == 1 and leg.slant == 1)
        times_drawn(found, leg)
          == starts_among(panel, tops[..at], leg) + Int(is_done and starts_at(panel, top, leg))
      }

      if has_knot(panel, top.x - slant, top.row - 1) { continue }
      bottom = follow(panel, top, slant)
      proof strand_draws_its_own(panel, Strand { top, bottom }, slant)
      if bottom != top { found.push(Strand { top, bottom }) }
    }
  }

  prove every leg: Leg { starts_among(panel, tops, leg) == Int(has_twine(panel, leg)) } by {
    strand_starts_on_rim(panel, leg)
  }

  found
}

// The knots where a strand can start, which are those of the top row and the ends of the others.
fn rim(panel: Panel) -> List<Knot> {
  claim every knot in result { is_knot(panel, knot.x, knot.row) }
  claim every knot: Knot {
    if is_on_rim(panel, knot.x, knot.row) { result.count_of(knot) == 1 }
  }

  top = knots_in(panel, 0)
  var knots = List.filled_by(top.size(), at => Knot { x: top.first + 2 * at, row: 0 })
  proof top_row_has_each_once(knots, top.first)
  for row in 1..panel.depth + 1 {
    invariant every knot in knots { is_knot(panel, knot.x, knot.row) }
    invariant every knot: Knot {
      if is_on_rim(panel, knot.x, knot.row) { knots.count_of(knot) == Int(knot.row < row) }
    }

    ends = knots_in(panel, row)
    knots.push(Knot { x: ends.first, row })
    if ends.last != ends.first { knots.push(Knot { x: ends.last, row }) }
  }

  knots
}

// Goes down a diagonal to its last knot.
fn follow(panel: Panel, top: Knot, slant: Slant) -> Knot {
  proved require is_knot(panel, top.x, top.row)
  claim is_unbroken(panel, top, result, slant)
    and not is_knot(panel, result.x + slant, result.row + 1)

  var end = top
  while has_knot(panel, end.x + slant, end.row + 1) {
    end = Knot { x: end.x + slant, row: end.row + 1 }
  }

  end
}

// A leg of twine that the knife went through. It hangs from `knot`, and used to reach `lost_knot`.
pub data LooseEnd { knot: Knot, lost_knot: Knot, snip: Snip }

// A leg between this row and the next leads out of the panel on this side, from `knot` to `lost`.
pub spec fn is_cut_through(panel: Panel, side: Side, row: Int, knot: Knot, lost: Knot) -> Bool {
  is_knot(panel, knot.x, knot.row)
    and not is_knot(panel, lost.x, lost.row)
    and lost.x - knot.x == (if side == :left { -1 } else { 1 })
    and min(knot.row, lost.row) == row
    and max(knot.row, lost.row) == row + 1
}

// It's the only leg that's cut through below this row, and it's marked with the edge's step there.
pub spec fn LooseEnd.is_below(self, panel: Panel, side: Side, row: Int) -> Bool {
  steps = if side == :left { panel.left.steps } else { panel.right.steps }
  is_cut_through(panel, side, row, @knot, @lost_knot)
    and (@snip == :bar) == (steps[row] == :bar)
    and every other: LooseEnd {
      if is_cut_through(panel, side, row, other.knot, other.lost_knot) { other.knot == @knot }
    }
}

pub fn loose_ends(panel: Panel, side: Side) -> List<LooseEnd> {
  claim result.size == panel.depth
  claim every row, end in result { end.is_below(panel, side, row) }

  List.filled_by(panel.depth, row => loose_end_below(panel, side, row))
}

// Each step of an edge cuts one leg, which belongs to whichever of its two rows sticks out further.
fn loose_end_below(panel: Panel, side: Side, row: Int) -> LooseEnd {
  require 0 <= row < panel.depth
  claim result.is_below(panel, side, row)

  proof edges_move_by_halves(panel, row)
  (upper, lower) = (end_knot(panel, side, row), end_knot(panel, side, row + 1))
  prove (upper.x - lower.x).abs() == 1
  (outer, inner) = if upper.x == lower.x + side.outward { (upper, lower) } else { (lower, upper) }
  LooseEnd {
    knot: outer,
    lost_knot: Knot { x: outer.x + side.outward, row: inner.row },
    snip: if panel.edge(side).steps[row] == :bar { :bar } else { :point },
  }
}

pub fn end_knot(panel: Panel, side: Side, row: Int) -> Knot {
  ends = knots_in(panel, row)
  Knot { x: if side == :left { ends.first } else { ends.last }, row }
}

// One use of the knife. A point at a corner has only one leg to cut, so it's half a point.
pub type KnifeCut { pub readonly knot: Knot, pub readonly snip: Snip, pub readonly legs: Int }
  claim 1 <= @legs <= 2

pub spec fn legs_in(cuts: [KnifeCut]) -> Int { cuts.sum(cut => cut.legs) }

// An edge's cuts, from the top down.
pub fn knife_cuts(panel: Panel, side: Side) -> List<KnifeCut> {
  claim legs_in(result) == panel.depth

  legs = loose_ends(panel, side).map(end => (end.knot, end.snip))
  at_each_knot = runs_of(legs)
  proof each_knot_loses_two_legs_at_most(at_each_knot, legs)
  at_each_knot.map(run => KnifeCut { knot: run.item.0, snip: run.item.1, legs: run.times })
}
