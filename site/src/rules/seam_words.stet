// What a seam and its parts are called, on Seams and on the sheet.
import ./halves
import ./panel_entry { PanelEntry }
import ./seam_entry { SeamEdge, SeamEntry }
import ./side_cuts { CutSpan }

// Such as "Belly top".
pub fn edge_title(edge: SeamEdge, panels: [PanelEntry]) -> Text {
  id = edge.panel_id else return "Old net"
  entry = panels.first_where(other => other.id == id) else return "Removed panel"
  "{entry.title()} {edge.border.label.lower_ascii()}"
}

// Such as "Old net to Belly top".
pub fn title(entry: SeamEntry, panels: [PanelEntry]) -> Text {
  "{edge_title(entry.first, panels)} to {edge_title(entry.second, panels)}"
}

// Such as "30½ onto 36", to go with the title.
pub fn counts(first_length: Size, second_length: Size) -> Text {
  "{halves.show(first_length)} onto {halves.show(second_length)}"
}

// In the guide, such as "cut 7" or "cuts 8 to 9".
pub fn cuts_in_full(span: CutSpan) -> Text { name_cuts(span, one: "cut ", several: "cuts ") }

// In the sheet's list, such as "7" or "8 to 9".
pub fn cuts_in_short(span: CutSpan) -> Text { name_cuts(span) }

fn name_cuts(span: CutSpan, one: Str = "", several: Str = "") -> Text {
  if span.to < span.from { return "the bottom corner" }
  if span.to == span.from { "{one}{span.from}" } else { "{several}{span.from} to {span.to}" }
}
