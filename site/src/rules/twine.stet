// The knots and the twine of a panel, which is all that its drawing shows.
//
// Places are in half meshes from the top left corner. Diamond netting has a knot at every other
// place in a row, and each row is shifted by one from the row above.
import ./cut { Snip }
import ./panel { Panel, Side }
import ./runs { runs_of }

pub data Knot { x: Int, row: Int }

fn has_knot(panel: Panel, x: Int, row: Int) -> Bool {
  0 <= row <= panel.depth and panel.left_at(row) <= x <= panel.right_at(row) and (x + row) % 2 != 0
}

// A row has a knot at `first`, and then one for each mesh as far as `last`.
pub data KnotRow { first: Int, last: Int }

pub fn KnotRow.size(self) -> Int { (@last - @first) / 2 + 1 }

pub fn knots_in(panel: Panel, row: Int) -> KnotRow {
  require 0 <= row <= panel.depth
  claim every x: Int {
    has_knot(panel, x, row) == (result.first <= x <= result.last and (x - result.first) % 2 == 0)
  }

  // The drawing agrees with the count. Each knot is a mesh, or half of one if it's on the very
  // edge.
  spec on_edges = Int(result.first == panel.left_at(row)) + Int(result.last == panel.right_at(row))
  claim 2 * result.size() - on_edges == panel.width_at(row)

  (left, right) = (panel.left_at(row), panel.right_at(row))
  KnotRow {
    first: if has_knot(panel, left, row) { left } else { left + 1 },
    last: if has_knot(panel, right, row) { right } else { right - 1 },
  }
}

// A straight run of bars. Drawing these in place of single bars keeps a large panel quick.
pub data Strand { top: Knot, bottom: Knot }

pub fn strands(panel: Panel) -> List<Strand> {
  var found = List<Strand>()
  for top in rim(panel) {
    for slant in [1, -1] {
      if has_knot(panel, top.x - slant, top.row - 1) { continue }
      bottom = follow(panel, top, slant)
      if bottom != top { found.push(Strand { top, bottom }) }
    }
  }

  found
}

// The knots where a strand can start, which are those of the top row and the ends of the others.
fn rim(panel: Panel) -> List<Knot> {
  top = knots_in(panel, 0)
  var knots = List.filled_by(top.size(), at => Knot { x: top.first + 2 * at, row: 0 })
  for row in 1..=panel.depth {
    ends = knots_in(panel, row)
    knots.push(Knot { x: ends.first, row })
    if ends.last != ends.first { knots.push(Knot { x: ends.last, row }) }
  }

  knots
}

// Goes down a diagonal to its last knot, moving `slant` to the right in each row.
fn follow(panel: Panel, top: Knot, slant: Int) -> Knot {
  var end = top
  while has_knot(panel, end.x + slant, end.row + 1) {
    end = Knot { x: end.x + slant, row: end.row + 1 }
  }

  end
}

// A leg of twine that the knife went through. It hangs from `knot`, and used to reach `lost_knot`.
pub data LooseEnd { knot: Knot, lost_knot: Knot, snip: Snip }

// Each step of an edge cuts one leg, which belongs to whichever of its two rows sticks out further.
pub fn loose_ends(panel: Panel, side: Side) -> List<LooseEnd> {
  List.filled_by(panel.depth, row => {
    (upper, lower) = (end_knot(panel, side, row), end_knot(panel, side, row + 1))
    (outer, inner) = if upper.x == lower.x + side.outward { (upper, lower) } else { (lower, upper) }
    LooseEnd {
      knot: outer,
      lost_knot: Knot { x: outer.x + side.outward, row: inner.row },
      snip: if panel.edge(side).steps[row] == :bar { :bar } else { :point },
    }
  })
}

pub fn end_knot(panel: Panel, side: Side, row: Int) -> Knot {
  ends = knots_in(panel, row)
  Knot { x: if side == :left { ends.first } else { ends.last }, row }
}

// One use of the knife. A point at a corner has only one leg to cut, so it's half a point.
pub data KnifeCut { knot: Knot, snip: Snip, legs: Int }

// An edge's cuts, from the top down.
pub fn knife_cuts(panel: Panel, side: Side) -> List<KnifeCut> {
  at_each_knot = runs_of(loose_ends(panel, side).map(end => (end.knot, end.snip)))
  at_each_knot.map(run => KnifeCut { knot: run.item.0, snip: run.item.1, legs: run.times })
}
