// The other panel of a pair, which is the same one turned left for right.
import ./cut { bars_ignore_the_knot, opens_with_half_a_point }
import ./edge { same_steps_make_the_same_edge }
import ./panel { Panel, Plan, ends_in_half_mesh }
import ./panel_entry { PanelEntry }
import ./twine { is_knot }

part promises/mirror
part lemmas/mirror

// A mirror that's `ready` is an entry like any other, so it's counted and cut in the same way.
// If swapping the cuts would give a different panel, a second copy is cut and turned over.
pub type Mirror = cannot_be_cut | needs_second_copy | ready(PanelEntry)

pub fn title(entry: PanelEntry) -> Text { "{entry.title()}, mirror" }

pub fn of(entry: PanelEntry) -> Mirror {
  claim (result is :cannot_be_cut) == (entry.outcome() is not :ready(_))
  claim if entry.outcome() is :ready(panel) {
    (result is :needs_second_copy)
      == (panel.top % 2 == 1
        and (panel.left.plan.cut.snips.has(:point) or panel.right.plan.cut.snips.has(:point)))
  }

  :ready(panel) = entry.outcome() else return :cannot_be_cut

  // An odd half mesh stays at the right, where a cut with points opens with half a point. So such
  // a cut would take different steps on the other side.
  has_points = panel.left.plan.cut.snips.has(:point) or panel.right.plan.cut.snips.has(:point)
  if has_points and ends_in_half_mesh(panel.top) { return :needs_second_copy }

  :ready(PanelEntry { ..entry, name: title(entry), left: entry.right, right: entry.left })
}
