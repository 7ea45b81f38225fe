// A seam as it was entered and is saved. An edge of a panel follows that panel as it's changed.
import json { Json }

pub table Border | label: Str {
  top            | "Top"
  bottom         | "Bottom"
  left_side      | "Left side"
  right_side     | "Right side"
}

// Older jobs don't say which side a seam is on, and it opens as the left.
pub Border is Json { left_side as "side" }

// With no panel, this is an edge of the old net, whose meshes were `counted` by hand.
pub data SeamEdge { panel_id: Int? = none, border: Border = :top, counted: Text = "" }

pub data SeamEntry { key id: Int, first: SeamEdge, second: SeamEdge }

pub table Which | label: Str {
  first         | "First"
  second        | "Second"
}

pub fn SeamEntry.edge(self, which: Which) -> edit SeamEdge {
  if which == :first { @first } else { @second }
}

pub type EdgeChange = panel(Int?) | border(Border) | counted(Text)

pub fn SeamEdge.apply(edit self, change: EdgeChange) {
  match change {
    :panel(id) => @panel_id = id
    :border(border) => @border = border
    :counted(text) => @counted = text
  }
}
