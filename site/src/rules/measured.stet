// How long one edge of a seam is, and which cuts lie along it.
import ./knife { KnifeCut, go_down, knife_cuts }
import ./panel { Panel }
import ./panel_entry { PanelEntry, count_in }
import ./seam { meshes_to_join }
import ./seam_entry { SeamEdge }
import ./seam_words { edge_title }
import ./twine

part promises/measured

// `length` is in half meshes. An edge of whole meshes may have one of them split between its ends.
// Only a panel's side has `cuts`, and its length is the panel's depth, however it's cut.
pub data Measured {
  title: Text,
  length: Size,
  has_split_mesh: Bool = false,
  cuts: List<KnifeCut>? = none,
}

pub fn measure(edge: SeamEdge, panels: [PanelEntry]) -> Measured? {
  claim if result is some(measured) {
    measured.is_of(edge, panels)
  } else {
    counted_length(edge, panels) is none
  }

  claim if result is some(measured) and measured.cuts is some(cuts) {
    go_down(cuts, measured.length)
  }

  title = edge_title(edge, panels)
  id = edge.panel_id else return Measured { title, length: try count_in(edge.counted) }
  entry = try panels.first_where(other => other.id == id)
  :ready(panel) = entry.outcome() else return none
  match edge.border {
    :top => Measured { title, length: panel.top }
    :left_side => Measured { title, length: panel.depth, cuts: knife_cuts(panel, :left) }
    :right_side => Measured { title, length: panel.depth, cuts: knife_cuts(panel, :right) }
    :bottom => Measured { title, length: panel.finish(), has_split_mesh: has_split_finish(panel) }
  }
}

fn has_split_finish(panel: Panel) -> Bool {
  // No knot of the bottom row is left loose. Each is joined, or tied in with the starting knot.
  claim twine.knots_in(panel, panel.depth).size() == meshes_to_join(panel.finish()) + Int(result)

  twine.knots_in(panel, panel.depth).size() > meshes_to_join(panel.finish())
}
