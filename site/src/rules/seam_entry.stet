// A seam as it was entered. An edge that belongs to a panel follows that panel as it's changed.
import ./panel { Panel }
import ./panel_entry { PanelEntry, count_in }
import ./seam { Seam, TooUnequal, meshes_to_join }
import ./twine

// Both sides of a panel have as many meshes as it's deep, so there's one case for the two.
pub table Border | label: Str {
  top            | "Top"
  bottom         | "Bottom"
  side           | "Side"
}

// With no panel, this is an edge of the old net, whose meshes were `counted` by hand.
pub data SeamEdge { panel_id: Int? = none, border: Border = :top, counted: Text = "" }

pub data SeamEntry { key id: Int, first: SeamEdge, second: SeamEdge }

pub table Which | label: Str {
  first         | "First"
  second        | "Second"
}

pub fn SeamEntry.edge(self, which: Which) -> edit SeamEdge {
  if which == :first { @first } else { @second }
}

pub type EdgeChange = panel(Int?) | border(Border) | counted(Text)

pub fn SeamEdge.apply(edit self, change: EdgeChange) {
  match change {
    :panel(id) => @panel_id = id
    :border(border) => @border = border
    :counted(text) => @counted = text
  }
}

fn SeamEdge.title(self, panels: [PanelEntry]) -> Text {
  id = @panel_id else return "Old net"
  entry = panels.first_where(other => other.id == id) else return "Removed panel"
  "{entry.title()} {@border.name}"
}

pub fn SeamEntry.title(self, panels: [PanelEntry]) -> Text {
  "{@first.title(panels)} to {@second.title(panels)}"
}

// `length` is in half meshes. An edge of whole meshes may have one of them split between its ends.
pub data Measured { title: Text, length: Size, has_split_mesh: Bool = false }

fn SeamEdge.measure(self, panels: [PanelEntry]) -> Measured? {
  title = @title(panels)
  id = @panel_id else return Measured { title, length: try count_in(@counted) }
  entry = try panels.first_where(other => other.id == id)
  :ready(panel) = entry.outcome() else return none
  match @border {
    :top => Measured { title, length: panel.top }
    :side => Measured { title, length: panel.depth }
    :bottom => Measured { title, length: panel.finish(), has_split_mesh: has_split_finish(panel) }
  }
}

fn has_split_finish(panel: Panel) -> Bool {
  twine.knots_in(panel, panel.depth).size() > meshes_to_join(panel.finish())
}

pub data Joining { seam: Seam, longer: Measured, shorter: Measured }

pub type SeamOutcome = uncounted(Which) | too_unequal(TooUnequal) | ready(Joining)

pub fn SeamEntry.outcome(self, panels: [PanelEntry]) -> SeamOutcome {
  // The seam that's shown is the one for the two edges that it's shown with.
  claim if result is :ready(joining) {
    joining.seam.longer == meshes_to_join(joining.longer.length)
      and joining.seam.shorter == meshes_to_join(joining.shorter.length)
  }

  first = @first.measure(panels) else return :uncounted(:first)
  second = @second.measure(panels) else return :uncounted(:second)
  (longer, shorter) = if first.length >= second.length { (first, second) } else { (second, first) }
  seam = Seam(meshes_to_join(longer.length), meshes_to_join(shorter.length)) catch unequal {
    return :too_unequal(unequal)
  }

  :ready(Joining { seam, longer, shorter })
}
