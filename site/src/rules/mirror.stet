// The other panel of a pair, which is the same one turned left for right.
import ./panel { Panel, ends_in_half_mesh }
import ./panel_entry { PanelEntry }

// A mirror that's `ready` is an entry like any other, so it's counted and cut in the same way.
pub type Mirror = cannot_be_cut | has_points_and_odd_half | ready(PanelEntry)

pub fn title(entry: PanelEntry) -> Text { "{entry.title()}, mirror" }

pub fn of(entry: PanelEntry) -> Mirror {
  :ready(panel) = entry.outcome() else return :cannot_be_cut

  // An odd half mesh stays at the right, where a cut with points opens with half a point. So such
  // a cut would take different steps on the other side.
  has_points = panel.left.plan.cut.snips.has(:point) or panel.right.plan.cut.snips.has(:point)
  if has_points and ends_in_half_mesh(panel.top) { return :has_points_and_odd_half }

  :ready(PanelEntry { ..entry, name: title(entry), left: entry.right, right: entry.left })
}
