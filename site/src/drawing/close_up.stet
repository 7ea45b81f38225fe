// A few meshes of an edge, enlarged, with a letter at each cut.
import ../rules/edge { EdgePlan }
import ../rules/knife { KnifeCut }
import ../rules/panel { Side }
import ./paths { across, down }

const rows_in_sight = 8

// This enlarges the netting of the PanelDrawing that's on the page, so the two can't disagree.
pub view CloseUp(side: Side, plan: EdgePlan, cuts: [KnifeCut], current: Int) {
  knot = cuts[current].knot

  // The knot is off center, so that more of the picture is netting than is offcut.
  (center_x, center_y) = ((knot.x - 2 * side.outward) * across, knot.row * down)

  <svg
    class="close-up"
    viewBox="-60 -50 120 110"
    role="img"
    aria-label="The {side.name} edge, close up"
  >
    <g class="carriage" style.translate="{-center_x}px {-center_y}px">
      <use href="#netting"/>
      for at, cut in cuts key at {
        if (cut.knot.row - knot.row).abs() > rows_in_sight { continue }
        (x, row) = place_for_letter(cut, side, plan)
        <text class="snip-{cut.snip.name}" class.done={at < current} x={x * across} y={row * down}>
          {cut.snip.letter}
        </text>
      }
      <circle class="knife" cx={knot.x * across} cy={knot.row * down} r="8"/>
    </g>
  </svg>
}

// A letter goes beside its knot, but a T's knot may be there. So on such an edge they all go a row
// further out, past their cut legs.
fn place_for_letter(cut: KnifeCut, side: Side, plan: EdgePlan) -> (Int, Int) {
  knot = cut.knot
  if not plan.cut.has_sideways() { return (knot.x + 2 * side.outward, knot.row) }
  row = if plan.lean == :inward { knot.row + 1 } else { knot.row - 1 }
  (if cut.snip == :sideways { knot.x } else { knot.x + side.outward }, row)
}
