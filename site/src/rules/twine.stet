// The knots and the twine of a panel, which is all that its drawing shows.
//
// Places are in half meshes from the top left corner. Diamond netting has a knot at every other
// place in a row, and each row is shifted by one from the row above.
import ./cut { Snip }
import ./panel { Panel, Side }
import ./runs { Run, repeated, runs_of, spread }

part lemmas/one_piece
part lemmas/twine

pub data Knot { x: Int, row: Int }

// The top row and every second one below it have their knots at the odd places.
pub spec fn is_knot(panel: Panel, x: Int, row: Int) -> Bool {
  0 <= row <= panel.depth
    and x.floor_mod(2) != row % 2
    and panel.left.insets[row] <= x <= panel.top - panel.right.insets[row]
}

fn has_knot(panel: Panel, x: Int, row: Int) -> Bool {
  claim result == is_knot(panel, x, row)

  0 <= row <= panel.depth and panel.left_at(row) <= x <= panel.right_at(row) and (x + row) % 2 != 0
}

// A row has a knot at `first`, and then one for each mesh as far as `last`.
pub data KnotRow { first: Int, last: Int }

pub fn KnotRow.size(self) -> Int { (@last - @first + 2) / 2 }

pub fn knots_in(panel: Panel, row: Int) -> KnotRow {
  require 0 <= row <= panel.depth
  claim every x: Int {
    is_knot(panel, x, row) == (result.first <= x <= result.last and (x - result.first) % 2 == 0)
  }

  // The drawing agrees with the count. Each knot is a mesh, or half of one if it's on the very
  // edge.
  spec on_edges = Int(result.first == panel.left_at(row)) + Int(result.last == panel.right_at(row))
  claim 2 * result.size() - on_edges == panel.width_at(row)

  (left, right) = (panel.left_at(row), panel.right_at(row))
  KnotRow {
    first: if has_knot(panel, left, row) { left } else { left + 1 },
    last: if has_knot(panel, right, row) { right } else { right - 1 },
  }
}

// A straight run of bars. Drawing these in place of single bars keeps a large panel quick.
pub data Strand { top: Knot, bottom: Knot }

// How far a diagonal moves to the right in each row.
pub type Slant = Int where it == 1 or it == -1

// The place for one bar, going down from `top`. It has twine if there's a knot at both of its ends.
pub data Leg { top: Knot, slant: Slant }

pub spec fn has_twine(panel: Panel, leg: Leg) -> Bool {
  is_knot(panel, leg.top.x, leg.top.row) and is_knot(panel, leg.top.x + leg.slant, leg.top.row + 1)
}

pub spec fn is_down_from(top: Knot, knot: Knot, slant: Int) -> Bool {
  knot.row >= top.row
    and knot.row - top.row == if slant == 1 { knot.x - top.x } else { top.x - knot.x }
}

pub spec fn Strand.is_diagonal(self) -> Bool {
  @top != @bottom and (is_down_from(@top, @bottom, 1) or is_down_from(@top, @bottom, -1))
}

pub spec fn Strand.draws(self, leg: Leg) -> Bool {
  is_down_from(@top, leg.top, leg.slant)
    and is_down_from(leg.top, @bottom, leg.slant)
    and leg.top != @bottom
}

pub spec fn times_drawn(drawn: [Strand], leg: Leg) -> Int {
  drawn.count(strand => strand.draws(leg))
}

pub fn strands(panel: Panel) -> List<Strand> {
  // Every bar between two knots is drawn once, and nothing else is drawn.
  claim every strand in result { strand.is_diagonal() }
  claim every leg: Leg { times_drawn(result, leg) == Int(has_twine(panel, leg)) }

  var found = List<Strand>()
  tops = rim(panel)
  for at, top in tops {
    invariant every strand in found { strand.is_diagonal() }

    // A bar is drawn when the loop reaches the first knot of its diagonal.
    invariant every leg: Leg {
      times_drawn(found, leg) == starts_among(panel, tops[..at], leg)
    }

    for turn, slant in [1, -1] {
      invariant every leg: Leg {
        is_done = turn == 2 or (turn == 1 and leg.slant == 1)
        times_drawn(found, leg)
          == starts_among(panel, tops[..at], leg) + Int(is_done and starts_at(panel, top, leg))
      }

      if has_knot(panel, top.x - slant, top.row - 1) { continue }
      bottom = follow(panel, top, slant)
      proof strand_draws_its_own(panel, Strand { top, bottom }, slant)
      if bottom != top { found.push(Strand { top, bottom }) }
    }
  }

  prove every leg: Leg { starts_among(panel, tops, leg) == Int(has_twine(panel, leg)) } by {
    strand_starts_on_rim(panel, leg)
  }

  found
}

// The knots where a strand can start. They're those of the top row, and the ends of the others as
// far in as the first knot that isn't a T's.
fn rim(panel: Panel) -> List<Knot> {
  claim every knot in result { is_knot(panel, knot.x, knot.row) }
  claim every knot: Knot {
    if is_on_rim(panel, knot.x, knot.row) { result.count_of(knot) == 1 }
  }

  var knots = knots_in(panel, 0).knots(0)
  for row in 1..panel.depth + 1 {
    invariant every knot in knots { is_knot(panel, knot.x, knot.row) }
    invariant every knot: Knot {
      if is_on_rim(panel, knot.x, knot.row) { knots.count_of(knot) == Int(knot.row < row) }
    }

    ends = knots_in(panel, row)
    left = ends.first + 2 * panel.left.sideways_in(row)
    right = ends.last - 2 * panel.right.sideways_in(row)
    knots.append(KnotRow { first: ends.first, last: left }.knots(row))
    knots.append(KnotRow { first: max(right, left + 2), last: ends.last }.knots(row))
  }

  knots
}

fn KnotRow.knots(self, row: Int) -> List<Knot> {
  require @last >= @first - 2
  claim every knot: Knot {
    result.count_of(knot)
      == Int(knot.row == row and @first <= knot.x <= @last and (knot.x - @first) % 2 == 0)
  }

  knots = List.filled_by(@size(), at => Knot { x: @first + 2 * at, row })
  proof row_has_each_once(knots, @first, row)
  knots
}

// Goes down a diagonal to its last knot.
fn follow(panel: Panel, top: Knot, slant: Slant) -> Knot {
  proved require is_knot(panel, top.x, top.row)
  claim is_unbroken(panel, top, result, slant)
    and not is_knot(panel, result.x + slant, result.row + 1)

  var end = top
  while has_knot(panel, end.x + slant, end.row + 1) {
    end = Knot { x: end.x + slant, row: end.row + 1 }
  }

  end
}

// The top left knot can be reached from this one along so many bars, or fewer. There's twine
// between any two knots that are half a mesh apart each way, and `strands` draws just that.
pub spec fn leads_to_corner(panel: Panel, x: Int, row: Int, bars: Int) -> Bool {
  decreases max(bars, 0)

  if not is_knot(panel, x, row) { return false }
  if x == 1 and row == 0 { return true }
  bars > 0
    and (leads_to_corner(panel, x - 1, row - 1, bars - 1)
      or leads_to_corner(panel, x + 1, row - 1, bars - 1)
      or leads_to_corner(panel, x - 1, row + 1, bars - 1)
      or leads_to_corner(panel, x + 1, row + 1, bars - 1))
}

pub spec data Way { bars: Int }

// A panel is one piece of netting, with no loose knot.
pub proof fn every_knot_is_tied_in(panel: Panel, knot: Knot) {
  require is_knot(panel, knot.x, knot.row)
  claim any way: Way { leads_to_corner(panel, knot.x, knot.row, way.bars) }

  no_knot_is_loose(panel, knot)
  spec upper = if is_tied_to(panel, knot.x, knot.row - 1) { knot.row - 1 } else { knot.row }
  follow_zigzag(panel, knot.x, knot.row, upper)

  // The way goes along each zigzag in turn, from this knot's up to the top one.
  prove leads_to_corner(panel, knot.x, knot.row, bars_to_corner(panel, knot.x, upper))
}

// A leg of twine that the knife went through. It hangs from `knot`, and used to reach `lost_knot`.
pub data LooseEnd { knot: Knot, lost_knot: Knot, snip: Snip }

// This leg leads out of the panel on this side, from a knot to a place that's past the edge.
pub spec fn is_cut_through(panel: Panel, side: Side, knot: Knot, lost: Knot) -> Bool {
  is_knot(panel, knot.x, knot.row)
    and 0 <= lost.row <= panel.depth
    and (lost.x - knot.x).abs() == 1
    and (lost.row - knot.row).abs() == 1
    and if side == :left {
      lost.x < panel.left_at(lost.row)
    } else {
      lost.x > panel.right_at(lost.row)
    }
}

// A row's T knots are those past where its edge would be without them.
pub spec fn is_sideways_knot(panel: Panel, side: Side, knot: Knot) -> Bool {
  is_knot(panel, knot.x, knot.row)
    and if side == :left {
      knot.x < panel.left.bare_inset(knot.row)
    } else {
      knot.x > panel.top - panel.right.bare_inset(knot.row)
    }
}

// It's cut through, and marked as a T's if its knot is one, or else with the edge's step there.
pub spec fn LooseEnd.is_on(self, panel: Panel, side: Side) -> Bool {
  if not is_cut_through(panel, side, @knot, @lost_knot) { return false }
  if is_sideways_knot(panel, side, @knot) { return @snip == :sideways }
  steps = if side == :left { panel.left.steps } else { panel.right.steps }
  @snip == if steps[@upper_row()] == :bar { Snip.bar } else { Snip.point }
}

pub spec fn LooseEnd.upper_row(self) -> Int { min(@knot.row, @lost_knot.row) }

pub fn loose_ends(panel: Panel, side: Side) -> List<LooseEnd> {
  claim every end: LooseEnd { result.count_of(end) == Int(end.is_on(panel, side)) }

  var ends = List<LooseEnd>()
  for row in 0..panel.depth {
    invariant every end: LooseEnd {
      made_in = if end.snip == :sideways { end.knot.row } else { end.upper_row() }
      ends.count_of(end) == Int(end.is_on(panel, side) and made_in < row)
    }

    ends.append(sideways_ends(panel, side, row))
    ends.push(loose_end_below(panel, side, row))
  }

  ends
}

// A T cuts its knot's lower legs if the edge narrows, and its upper legs if it widens.
fn sideways_ends(panel: Panel, side: Side, row: Int) -> List<LooseEnd> {
  require 0 <= row < panel.depth
  claim every end: LooseEnd {
    result.count_of(end)
      == Int(end.is_on(panel, side) and end.snip == :sideways and end.knot.row == row)
  } by {
    sideways_legs_are_cut(panel, side, end)
  }

  lost_row = if panel.edge(side).plan.lean == :inward { row + 1 } else { row - 1 }
  knots = sideways_knots(panel, side, row)
  var ends = List<LooseEnd>()
  for at, knot in knots {
    invariant every end: LooseEnd {
      is_leg = end.lost_knot.row == lost_row and (end.lost_knot.x - end.knot.x).abs() == 1
      ends.count_of(end)
        == if is_leg and end.snip == :sideways { knots[..at].count_of(end.knot) } else { 0 }
    }

    ends.push(LooseEnd { knot, lost_knot: Knot { x: knot.x - 1, row: lost_row }, snip: :sideways })
    ends.push(LooseEnd { knot, lost_knot: Knot { x: knot.x + 1, row: lost_row }, snip: :sideways })
  }

  ends
}

// Each step of an edge cuts one leg, which belongs to whichever of its two rows sticks out further.
fn loose_end_below(panel: Panel, side: Side, row: Int) -> LooseEnd {
  require 0 <= row < panel.depth
  claim result.is_on(panel, side) and result.upper_row() == row and result.snip != :sideways
  claim every end: LooseEnd {
    if end.is_on(panel, side) and end.upper_row() == row and end.snip != :sideways { end == result }
  }

  edge = panel.edge(side)
  proof edge.moves_by_halves(row)
  narrows = edge.plan.lean == :inward
  upper = knot_from_end(panel, side, row, if narrows { edge.sideways_in(row) } else { 0 })
  lower = knot_from_end(panel, side, row + 1, if narrows { 0 } else { edge.sideways_in(row + 1) })
  prove (upper.x - lower.x).abs() == 1
  (outer, inner) = if upper.x == lower.x + side.outward { (upper, lower) } else { (lower, upper) }
  LooseEnd {
    knot: outer,
    lost_knot: Knot { x: outer.x + side.outward, row: inner.row },
    snip: if edge.steps[row] == :bar { :bar } else { :point },
  }
}

// A row's T knots, in the order that the knife reaches them, going the way that the edge slants.
fn sideways_knots(panel: Panel, side: Side, row: Int) -> List<Knot> {
  require 0 <= row < panel.depth
  claim every knot: Knot {
    result.count_of(knot) == Int(is_sideways_knot(panel, side, knot) and knot.row == row)
  }

  edge = panel.edge(side)
  outer = knot_from_end(panel, side, row, 0).x
  inner = knot_from_end(panel, side, row, edge.sideways_in(row) - 1).x
  span = if side == :left {
    KnotRow { first: outer, last: inner }
  } else {
    KnotRow { first: inner, last: outer }
  }

  goes_right = (side == :left) == (edge.plan.lean == :inward)
  if goes_right { span.knots(row) } else { span.knots(row).reversed() }
}

fn knot_from_end(panel: Panel, side: Side, row: Int, skipped: Int) -> Knot {
  ends = knots_in(panel, row)
  Knot { x: if side == :left { ends.first + 2 * skipped } else { ends.last - 2 * skipped }, row }
}

// One use of the knife. A point at a corner has only one leg to cut, so it's half a point.
pub type KnifeCut { pub readonly knot: Knot, pub readonly snip: Snip, pub readonly legs: Int }
  claim 1 <= @legs <= 2

// Each leg of a point or a bar takes the knife half a mesh down.
pub fn KnifeCut.depth(self) -> Int {
  if @snip == :sideways { 0 } else { @legs }
}

pub spec fn depth_of(cuts: [KnifeCut]) -> Int { cuts.sum(cut => cut.depth()) }

// The cuts go all the way down, and no T is left without a bar after it.
pub spec fn go_down(cuts: [KnifeCut], depth: Int) -> Bool {
  depth_of(cuts) == depth and cuts.last() is some(last) and last.snip != :sideways
}

// An edge's cuts, from the top down.
pub fn knife_cuts(panel: Panel, side: Side) -> List<KnifeCut> {
  claim go_down(result, panel.depth)

  ends = List.filled_by(panel.depth, row => loose_end_below(panel, side, row))
  legs = ends.map(end => (end.knot, end.snip))
  at_each_knot = runs_of(legs)
  proof each_knot_loses_two_legs_at_most(at_each_knot, legs)

  var cuts = List<KnifeCut>(), row = 0
  for at, run in at_each_knot {
    invariant depth_of(cuts) == row and row == at_each_knot[..at].sum(done => done.times)
    invariant at == 0 or (cuts.last() is some(last) and last.snip != :sideways)

    for knot in sideways_knots(panel, side, row) {
      invariant depth_of(cuts) == row

      cuts.push(KnifeCut { knot, snip: :sideways, legs: 2 })
    }

    cuts.push(KnifeCut { knot: run.item.0, snip: run.item.1, legs: run.times })
    row += run.times
  }

  cuts
}
