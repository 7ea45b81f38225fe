// A seam, with the longer edge above the shorter and the joining twine between them. It's drawn in
// short pieces that wrap like words, so that every mesh's number can be read however long it is.
import ../rules/seam { Join, Seam }

const joins_in_a_piece = 6
const mesh_width = 40
const half_width = mesh_width / 2
const half_height = 24

// The rows of knots that the joining twine goes between.
const upper_row = 64
const lower_row = upper_row + half_height

// `current` is the number of the join that's being sewn.
pub view SeamDrawing(seam: Seam, current: Int) {
  <div
    class="seam-drawing"
    role="img"
    aria-label="A seam of {seam.longer} meshes onto {seam.shorter}"
  >
    for piece, joins in seam.joins.chunks(joins_in_a_piece) key piece {
      <svg viewBox="0 0 {joins_in_a_piece * mesh_width} {upper_row + lower_row}">
        for at, join in joins key at {
          number = piece * joins_in_a_piece + at + 1
          <JoinDrawing
            join={join}
            number={number}
            left={at * mesh_width}
            is_current={number == current}
          />
        }
      </svg>
    }
  </div>
}

view JoinDrawing(join: Join, number: Int, left: Int, is_current: Bool) {
  (middle, right) = (left + half_width, left + mesh_width)
  from_last_join = if number == 1 { "M" } else { "M{left} {lower_row}L" }

  <g class="join" class.double={join.is_double()}>
    <g class="longer-edge">
      width = if join.is_double() { half_width } else { mesh_width }
      for mesh in join.from..=join.to {
        <Mesh
          number={mesh}
          left={left + (mesh - join.from) * width}
          width={width}
          knot={(middle, upper_row)}
          away={-half_height}
        />
      }
    </g>
    <g class="shorter-edge">
      <Mesh
        number={number}
        left={middle}
        width={mesh_width}
        knot={(right, lower_row)}
        away={half_height}
      />
    </g>
    <path class="joining-twine" d="{from_last_join}{middle} {upper_row}L{right} {lower_row}"/>
    <path class="joining-knots" d="M{middle} {upper_row}h0M{right} {lower_row}h0"/>
    if is_current {
      <circle class="needle" cx={middle} cy={upper_row} r="11"/>
    }
  </g>
}

// A mesh that's tied at `knot`. `away` is half its height, and is negative if it's above the knot.
view Mesh(number: Int, left: Int, width: Int, knot: (Int, Int), away: Int) {
  (knot_x, knot_y) = knot
  (middle, waist, far) = (left + width / 2, knot_y + away, knot_y + 2 * away)

  <path
    class="beyond"
    d="M{middle} {far}l{-width / 4} {away / 2}M{middle} {far}l{width / 4} {away / 2}"
  />
  <path
    class="mesh"
    d="M{knot_x} {knot_y}L{left} {waist}L{middle} {far}L{left + width} {waist}L{knot_x} {knot_y}"
  />
  <text x={middle} y={waist}>"{number}"</text>
}
