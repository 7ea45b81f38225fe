// What it means to have measured the edge that was chosen.
part of measured

pub spec fn Measured.is_of(self, edge: SeamEdge, panels: [PanelEntry]) -> Bool {
  @title == edge_title(edge, panels)
    and counted_length(edge, panels) == some(@length)
    and has_cuts(edge, panels, @cuts)
}

// The half meshes along the edge that was chosen, worked out from what was typed. It's none if
// that can't be read, or if its panel is gone or can't be cut.
pub spec fn counted_length(edge: SeamEdge, panels: [PanelEntry]) -> Int? {
  id = edge.panel_id else return try count_in(edge.counted)
  entry = try panels.first_where(other => other.id == id)
  plan = try entry.plan()
  if not plan.can_be_cut() { return none }
  match edge.border {
    :top => plan.top
    :bottom => plan.counted_width(plan.depth)
    :left_side | :right_side => plan.depth
  }
}

// The cuts that "Next cut" goes through on the edge that was chosen, if that's a panel's side.
pub spec fn has_cuts(edge: SeamEdge, panels: [PanelEntry], cuts: List<KnifeCut>?) -> Bool {
  id = edge.panel_id else return cuts is none
  entry = panels.first_where(other => other.id == id) else return false
  :ready(panel) = entry.outcome() else return false
  match edge.border {
    :top | :bottom => cuts is none
    :left_side => cuts == some(knife_cuts(panel, :left))
    :right_side => cuts == some(knife_cuts(panel, :right))
  }
}
