import ./panel_entry { EdgeEntry }
import ./seam_entry { Border }

pub fn panels_of_depth(depth: Str) -> List<PanelEntry> {
  edge = EdgeEntry { cut: "1P2B" }
  [PanelEntry { id: 7, name: "Belly", top: "30", depth, left: edge, right: edge }]
}

pub fn belly(border: Border) -> SeamEdge { SeamEdge { panel_id: 7, border } }

test "each border of a panel has its own length" {
  lengths = Border.all.map(border => measure(belly(border), panels_of_depth("8"))?.length else 0)
  expect lengths == [60, 44, 16, 16]
}

test "a bottom row that stops halfway through two points has a split mesh" {
  expect measure(belly(:bottom), panels_of_depth("8"))?.has_split_mesh == false
  expect measure(belly(:bottom), panels_of_depth("8½"))?.has_split_mesh == true
}
