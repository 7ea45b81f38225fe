// In a job that the page's first version saved, the edge below an odd half mesh starts at its cut's
// first point. Such a panel may have been cut already, so it has to keep its shape.
import ./cut { Cut }
import ./job { Job }
import ./notation
import ./panel { ends_in_half_mesh }
import ./panel_entry { PanelEntry }

pub fn upgraded(saved: Job) -> Job { Job { ..saved, panels: saved.panels.map(upgraded_panel) } }

fn upgraded_panel(saved: PanelEntry) -> PanelEntry {
  plan = saved.plan() else return saved

  // That version couldn't read a T, so it never drew this panel.
  if plan.left.cut.has_sideways() { return saved }

  snips = plan.right.cut.snips
  first_point = snips.find(:point) else return saved
  if first_point == 0 or not ends_in_half_mesh(plan.top) { return saved }

  var entry = saved
  entry.right.cut = notation.show(Cut { snips: snips[first_point..] + snips[..first_point] })
  entry
}
