// What a seam and its parts are called, on Seams and on the sheet.
import ./halves
import ./panel_entry { PanelEntry }
import ./seam_entry { SeamEdge, SeamEntry }

// Such as "Belly top".
pub fn edge_title(edge: SeamEdge, panels: [PanelEntry]) -> Text {
  id = edge.panel_id else return "Old net"
  entry = panels.first_where(other => other.id == id) else return "Removed panel"
  "{entry.title()} {edge.border.label.lower_ascii()}"
}

// Such as "Old net to Belly top".
pub fn title(entry: SeamEntry, panels: [PanelEntry]) -> Text {
  "{edge_title(entry.first, panels)} to {edge_title(entry.second, panels)}"
}

// Such as "30½ onto 36", to go with the title.
pub fn counts(first_length: Size, second_length: Size) -> Text {
  "{halves.show(first_length)} onto {halves.show(second_length)}"
}
