// A few meshes of an edge, enlarged, with a letter at each cut.
import ../rules/panel { Side }
import ../rules/twine { KnifeCut }
import ./paths { across, down }

const rows_in_sight = 8

// This enlarges the netting of the PanelDrawing that's on the page, so the two can't disagree.
pub view CloseUp(side: Side, cuts: [KnifeCut], current: Int) {
  knot = cuts[current].knot

  // The knot is off center, so that more of the picture is netting than is offcut.
  (center_x, center_y) = ((knot.x - 2 * side.outward) * across, knot.row * down)

  <svg
    class="close-up"
    viewBox="-60 -50 120 110"
    role="img"
    aria-label="The {side.name} edge, close up"
  >
    <g class="carriage" style.translate="{-center_x}px {-center_y}px">
      <use href="#netting"/>
      for at, cut in cuts key at {
        if (cut.knot.row - knot.row).abs() > rows_in_sight { continue }
        <text
          class="snip-{cut.snip.name}"
          class.done={at < current}
          x={(cut.knot.x + 2 * side.outward) * across}
          y={cut.knot.row * down}
        >
          {cut.snip.letter}
        </text>
      }
      <circle class="knife" cx={knot.x * across} cy={knot.row * down} r="8"/>
    </g>
  </svg>
}
