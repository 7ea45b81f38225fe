// All the work for one net, as it's saved in the browser.
import json { Json }
import ./halves
import ./panel_entry { EdgeEntry, PanelChange, PanelEntry }
import ./seam_entry { EdgeChange, SeamEdge, SeamEntry, Which }

pub data Job { panels: List<PanelEntry> = [], seams: List<SeamEntry> = [], next_id: Int = 1 }
pub Job is Json

fn Job.new_id(edit self) -> Int {
  @next_id += 1
  @next_id - 1
}

// Adds a straight panel that starts as wide as the one `above` finishes, and returns its id.
pub fn Job.add_panel(edit self, above: PanelEntry?) -> Int {
  top = if above?.outcome() is some(:ready(panel)) { halves.show(panel.finish()) } else { "20" }
  straight = EdgeEntry { cut: "AP" }
  id = @new_id()
  @panels.push(PanelEntry {
    id,
    name: @unused_name(),
    top,
    depth: "10",
    left: straight,
    right: straight,
  })

  id
}

fn Job.unused_name(self) -> Text {
  var number = @panels.size + 1
  while @panels.any(entry => entry.name == "Panel {number}") { number += 1 }
  "Panel {number}"
}

// Another tab may have just removed the panel, and then there's nothing to change.
pub fn Job.change_panel(edit self, id: Int, change: PanelChange) {
  for edit entry in @panels {
    if entry.id == id { entry.apply(change) }
  }
}

// Adds a seam from the old net to the top of a panel, and returns its id.
pub fn Job.add_seam(edit self, panel_id: Int?) -> Int {
  id = @new_id()
  @seams.push(SeamEntry { id, first: SeamEdge {}, second: SeamEdge { panel_id } })
  id
}

pub fn Job.change_seam(edit self, id: Int, which: Which, change: EdgeChange) {
  for edit entry in @seams {
    if entry.id == id { entry.edge(which).apply(change) }
  }
}

// What Undo needs to put something back.
pub type Removed = panel(position: Size, entry: PanelEntry) | seam(position: Size, entry: SeamEntry)

// The panel's seams stay, so that they can be moved to another panel.
pub fn Job.remove_panel(edit self, id: Int) -> Removed? {
  position = try @panels.find_where(entry => entry.id == id)
  :panel(position, @panels.remove(position))
}

pub fn Job.remove_seam(edit self, id: Int) -> Removed? {
  position = try @seams.find_where(entry => entry.id == id)
  :seam(position, @seams.remove(position))
}

pub fn Job.restore(edit self, removed: Removed) {
  match removed {
    :panel(position, entry) => @panels.insert(min(position, @panels.size), entry)
    :seam(position, entry) => @seams.insert(min(position, @seams.size), entry)
  }
}
