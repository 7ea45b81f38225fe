// The cuts that the knife makes down a side, which the guides and the seams count by.
import ./cut { Snip }
import ./panel { Panel, Side }
import ./runs { Run, repeated, runs_of, spread }
import ./twine { Knot, loose_end_below, sideways_knots }

part promises/knife
part lemmas/knife

// One use of the knife. A point at a corner has only one leg to cut, so it's half a point.
pub type KnifeCut { pub readonly knot: Knot, pub readonly snip: Snip, pub readonly legs: Int }
  claim 1 <= @legs <= 2

// Each leg of a point or a bar takes the knife half a mesh down.
pub fn KnifeCut.depth(self) -> Int {
  if @snip == :sideways { 0 } else { @legs }
}

// An edge's cuts, from the top down.
pub fn knife_cuts(panel: Panel, side: Side) -> List<KnifeCut> {
  claim go_down(result, panel.depth)

  ends = List.filled_by(panel.depth, row => loose_end_below(panel, side, row))
  legs = ends.map(end => (end.knot, end.snip))
  at_each_knot = runs_of(legs)
  proof each_knot_loses_two_legs_at_most(at_each_knot, legs)

  var cuts = List<KnifeCut>(), row = 0
  for at, run in at_each_knot {
    invariant depth_of(cuts) == row and row == at_each_knot[..at].sum(done => done.times)
    invariant at == 0 or (cuts.last() is some(last) and last.snip != :sideways)

    for knot in sideways_knots(panel, side, row) {
      invariant depth_of(cuts) == row

      cuts.push(KnifeCut { knot, snip: :sideways, legs: 2 })
    }

    cuts.push(KnifeCut { knot: run.item.0, snip: run.item.1, legs: run.times })
    row += run.times
  }

  cuts
}
