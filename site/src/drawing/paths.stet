// Turns a panel's knots and twine into SVG paths.
import ../rules/panel { Panel }
import ../rules/twine { Knot, LooseEnd }

// The size of half a mesh. Netting hangs with its diamonds a little taller than they're wide.
pub const across = 8
pub const down = 10

fn place(x: Int, row: Int) -> Text { "{x * across} {row * down}" }

fn line(from: Knot, to: Knot) -> Text { "M{place(from.x, from.row)}L{place(to.x, to.row)}" }

pub fn strands(panel: Panel) -> List<Text> {
  twine.strands(panel).map(strand => line(strand.top, strand.bottom))
}

// A line along each row, for a stroke that has one dot to a mesh. Each line goes a little past its
// last knot, since a browser may leave out a dot that's at the very end.
pub fn knot_rows(panel: Panel) -> List<Text> {
  List.filled_by(panel.depth + 1, row => {
    knots = twine.knots_in(panel, row)
    "M{place(knots.first, row)}H{knots.last * across + 1}"
  })
}

// The knife goes through the middle of a leg, so half of it is left.
pub fn loose_ends(ends: [LooseEnd]) -> Text {
  var path = ""
  for end in ends {
    (knot, lost) = (end.knot, end.lost_knot)
    path.add("M{place(knot.x, knot.row)}")
    path.add("l{(lost.x - knot.x) * across / 2} {(lost.row - knot.row) * down / 2}")
  }

  path
}

pub fn dots(knots: [Knot]) -> Text { knots.map(knot => "M{place(knot.x, knot.row)}h0").join("") }

pub fn outline(panel: Panel) -> Text {
  left = List.filled_by(panel.depth + 1, row => place(panel.left_at(row), row))
  right = List.filled_by(panel.depth + 1, row => place(panel.right_at(row), row))
  "M{(left + right.reversed()).join("L")}Z"
}

// The rectangle that holds a panel. Its top is at 0.
pub data Bounds { left: Int, width: Int, height: Int }

pub fn bounds(panel: Panel) -> Bounds {
  var left = 0, right = 0
  for row in 0..=panel.depth {
    left = min(left, panel.left_at(row))
    right = max(right, panel.right_at(row))
  }

  Bounds { left: left * across, width: (right - left) * across, height: panel.depth * down }
}
